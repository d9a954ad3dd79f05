import ./camera { sight }
import ./profiles { handsome }
import ./statues { district_of, portrait, statue }

test "a postcard of a rock to the north is of its south side" {
  district = district_of([statue(handsome, handsome)])
  (years, is_revisited) = each((0, false), (10_000, true))
  shot = portrait.after(years)
  seen = sight(district, shot) else panic("no face")
  expect Postcard(district, shot, seen) == Postcard {
    shot,
    crag: 0,
    side: 180_000,
    name: "The Old Man of Test Tor",
    score: 99,
    is_revisited,
  }
}
