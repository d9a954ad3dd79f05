import vectors { vec2, vec3 }
import ../land/solid { Solid }
import ./camera { Gaze, sight }
import ./profiles { altered, handsome }
import ./statues { district_of, portrait, statue }

fn name_in(solids: [Solid]) -> Text? {
  district = district_of(solids)
  local_name(district, try sight(district, portrait))
}

test "the first crag is the Old Man, and the same long nose on another is a Witch" {
  beaky = altered(75, 2100)
  face = statue(beaky, beaky)
  expect name_in([face]) == "The Old Man of Test Tor"
  expect name_in([Solid { ..face, foot: vec2(0.0, -100.0) }, face]) == "The Witch of Test Tor"
}

test "a face along a skyline is asleep, whichever end its head is at" {
  (head_east, gaze) = each((1.0, Gaze.up_from_right), (-1.0, Gaze.up_from_left))
  upright = statue(handsome, handsome)
  toppled = upright.today.map(it => vec3(head_east * (it.z - 24.0), it.y, 24.0 + it.x))
  sleeper = Solid { ..upright, today: toppled }
  expect sight(district_of([sleeper]), portrait)?.gaze == gaze
  expect name_in([sleeper]) == "The Sleeping Old Man of Test Tor"
}

test "a face is named for its boldest feature, and for its own crag" {
  (line, reach, title) = each((30, 1580, "King"), (94, 1690, "Duchess"), (115, 1280, "Squire"))
  face = statue(altered(line, reach), handsome)
  var district = district_of([Solid { ..face, foot: vec2(0.0, -100.0) }, face])
  district.crags[1].name = "Second Scar"
  seen = sight(district, portrait) else panic("no face")
  expect local_name(district, seen) == "The {title} of Second Scar"
}

test renown {
  59 => "It helps if you squint."
  60 => "The locals all see it."
  74 => "The locals all see it."
  75 => "Worth a line in the guidebook."
  89 => "Worth a line in the guidebook."
  90 => "Coaches would stop for this."
}
