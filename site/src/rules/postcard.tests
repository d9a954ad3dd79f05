import vectors { vec2 }
import ../land/solid { Solid }
import ../land/trail { Spot }
import ./album { Album }
import ./walk { close_up, trailhead }
import ./camera { sight }
import ./profiles { handsome }
import ./statues { district_of, portrait, statue }

test "a postcard of a rock to the north is of its south side" {
  district = district_of([statue(handsome, handsome)])
  (years, is_revisited) = each((0, false), (10_000, true))
  shot = portrait.after(years)
  seen = sight(district, shot) else panic("no face")
  expect Postcard(district, shot, seen) == Postcard {
    shot,
    crag: 0,
    side: 180_000,
    gaze: :right,
    name: "The Old Man of Test Tor",
    score: 99,
    is_revisited,
  }
}

test "a postcard is of the crag that was seen, and its side is measured from that crag" {
  face = statue(handsome, handsome)
  district = district_of([Solid { ..face, foot: vec2(100.0, 0.0) }, face])
  card = Postcard(district, portrait, sight(district, portrait) else panic("no face"))
  expect (card.crag, card.side) == (1, 180_000)
}

test "a crag's side is the compass bearing from it to the hiker" {
  (east, north, side) = each(
    (0.0, -100.0, 0),
    (-100.0, -100.0, 45_000),
    (-100.0, 0.0, 90_000),
    (100.0, 0.0, 270_000),
    (1.0, -100.0, 359_427),
  )

  face = statue(handsome, handsome)
  expect side_of(district_of([face, Solid { ..face, foot: vec2(east, north) }]), 1, 0) == side
}

test "a postcard's aim is how far the camera points right of its crag, from anywhere" {
  district = District(1)
  seen = sight(district, trailhead(district)) else panic("no face")
  for pace in 0..2400 by 50 {
    for aim in [-20_000, 0, 20_000] {
      middle = close_up(district, Framing { ..trailhead(district), pace }, seen.crag)
      shot = middle.aimed(middle.pan + aim, middle.tilt, middle.field)
      expect Postcard(district, shot, seen).aim() == aim
    }
  }
}

// A picture, with the way from its crag to the hiker as a step of one meter.
data Taken { card: Postcard, crag: Int, way: Spot }

test "two real close-ups share a place just when they're of one crag from within 25 degrees" {
  set_time_limit(5m)
  district = District(each(1, 2))
  var taken = List<Taken>()
  for step in 0..300 {
    start = Framing { ..trailhead(district), pace: step * 8, years: step / 12 % 2 * 10_000 }
    shot = close_up(district, start, step % 12)
    seen = sight(district, shot) else continue
    way = (district.trail.spot(shot.pace) - district.solids[seen.crag].foot).normalize_or_zero()
    taken.push(Taken { card: Postcard(district, shot, seen), crag: seen.crag, way })
  }

  var shared = 0, apart = 0
  for i, one in taken {
    for other in taken[..i] {
      var album = Album()
      _ = album.offer(one.card, [])
      _ = album.offer(other.card, [one.card])
      is_alike = one.crag == other.crag and one.way.dot(other.way) > 25.0.to_radians().cos()
      expect album.cards.size == (if is_alike { 1 } else { 2 })
      if is_alike { shared += 1 } else if one.crag == other.crag { apart += 1 }
    }
  }

  expect shared >= 20 and apart >= 20
}
