import vectors { vec2 }
import ../land/solid { Solid }
import ./camera { sight }
import ./profiles { altered }
import ./statues { district_of, portrait, statue }

fn name_in(solids: [Solid]) -> Text? {
  district = district_of(solids)
  local_name(district, try sight(district, portrait))
}

test "the first crag is the Old Man, and the same long nose on another is a Witch" {
  beaky = altered(75, 2100)
  face = statue(beaky, beaky)
  expect name_in([face]) == "The Old Man of Test Tor"
  expect name_in([Solid { ..face, foot: vec2(0.0, -100.0) }, face]) == "The Witch of Test Tor"
}
