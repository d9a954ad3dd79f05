import ../land/solid { Corner }
import ./profiles { altered, handsome }
import ./statues { district_of, portrait, statue, trunk }

test "the camera finds a statue's features where they were carved" {
  east = each(1.0, -1.0)
  seen = sight(district_of([statue(handsome, handsome, east)]), portrait) else panic("no face")
  face = seen.likeness.face
  expect seen.gaze == (if east > 0.0 { Gaze.right } else { Gaze.left }) and seen.score() == 99
  expect [face.brow, face.nose, face.mouth, face.chin] == [30, 75, 100, 130]

  // The nose is 1850/2560 of the way across the frame, and 75.5/160 of the way down.
  expect (seen.point(face.nose) - vec2(0.2227 * east, -0.0281)).length() < 0.002
}

test "a face that's cut by the frame isn't seen" {
  district = district_of([statue(handsome, handsome)])
  expect sight(district, portrait.turned(0.0, 0.4)) is none
  expect sight(district, portrait.turned(0.0, -0.35)) is none
  expect sight(district, portrait.turned(-0.3, 0.0)) is none
  expect sight(district, portrait.turned(-0.25, 0.0))?.score() == 99
}

test "a rock hides the nose from in front, and not from behind" {
  wall = statue([(0, 1000), (159, 1000)], [(0, 1000), (159, 1000)], east: -1.0)
  face = statue(handsome, handsome)
  expect sight(
    district_of([face, Solid { ..wall, foot: vec2(0.0, 75.0), today: lowered(wall) }]),
    portrait,
  ) is none
  expect sight(district_of([Solid { ..wall, foot: vec2(0.0, 125.0) }, face]), portrait)?.crag == 1
}

// From three quarters of the distance, a wall has to be lower to cover the same part of the frame.
fn lowered(wall: Solid) -> List<Corner> { wall.today.map(it => Corner { ..it, z: it.z - 5.0 }) }

test "zooming out costs marks for framing, until the face is too small to read" {
  district = district_of([statue(handsome, handsome)])

  // At half the size, it fills 312 thousandths, which is 252/360 of the way up to the ideal.
  expect sight(district, portrait.zoomed(0.5))?.likeness.marks.framing == 14
  expect sight(district, portrait.zoomed(0.17)) is none
}

test "of two faces in the frame, the camera reports the better" {
  (plain, fine) = (altered(42, 1448), handsome)
  (left, right, better) = each((plain, fine, 1), (fine, plain, 0))
  district = district_of([
    Solid { ..statue(left, left), foot: vec2(-4.0, 100.0) },
    Solid { ..statue(right, right, east: -1.0), foot: vec2(4.0, 100.0) },
  ])

  expect sight(district, portrait)?.crag == better
}

// The tip of the nose is 3.56 meters east at 100 meters, so it's behind a trunk that's 1.78 east
// at 50.
test "a pine hides the nose, in the middle of the frame or at its very edge" {
  (east, aside) = each((1.0, 0.0), (1.0, 0.22), (1.0, -0.27), (-1.0, 0.27))
  (face, shot) = (statue(handsome, handsome, east), portrait.turned(aside, 0.0))
  expect sight(district_of([face, trunk(1.78 * east)]), shot) is none
  expect sight(district_of([face, trunk(1.95 * east)]), shot)?.score() == 99
}

test "a pine hides a face only while it stands" {
  face = statue(handsome, handsome)
  (doomed, unborn) =
    (district_of([face, trunk(1.78, later: 0.0)]), district_of([face, trunk(1.78, today: 0.0)]))
  expect sight(doomed, portrait) is none and sight(doomed, portrait.after(10_000))?.score() == 99
  expect sight(unborn, portrait)?.score() == 99 and sight(unborn, portrait.after(10_000)) is none
}

test "a pine has no face, whatever its shape" {
  expect sight(district_of([Solid { ..statue(handsome, handsome), kind: :pine }]), portrait) is none
}

test "a face is found on a rock that's wholly to one side of the middle" {
  // This frame is 40 meters wide, and the rock's foot is 15 from the middle.
  (east, aside) = (each(1.0, -1.0), each(0.375, -0.375))
  shot = portrait.zoomed(0.4).turned(aside, 0.0)
  expect sight(district_of([statue(handsome, handsome, east)]), shot)?.crag == 0
}

test "a rock that's behind a face hides none of it, even where it fills in the sky" {
  behind = Solid { ..trunk(5.34, today: 60.0), foot: vec2(5.34, 150.0) }
  expect sight(district_of([statue(handsome, handsome), behind]), portrait)?.score() == 99
}

test "a better face wins whichever way it looks, and however far off it is" {
  (plain, fine) = (altered(42, 1448), handsome)
  (near, far, better) = each((plain, fine, 1), (fine, plain, 0))
  east = each(1.0, -1.0)
  district = district_of([
    Solid { ..statue(near, near, east), foot: vec2(-4.0 * east, 100.0) },
    Solid { ..statue(far, far, east), foot: vec2(4.0 * east, 103.0) },
  ])

  expect sight(district, portrait)?.crag == better
}
