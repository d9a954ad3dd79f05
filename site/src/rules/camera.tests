import ../land/solid { Corner }
import ./profiles { altered, handsome }
import ./statues { district_of, portrait, statue }

test "the camera finds a statue's features where they were carved" {
  east = each(1.0, -1.0)
  seen = sight(district_of([statue(handsome, handsome, east)]), portrait) else panic("no face")
  face = seen.likeness.face
  expect seen.gaze == (if east > 0.0 { Gaze.right } else { Gaze.left }) and seen.score() == 99
  expect [face.brow, face.nose, face.mouth, face.chin] == [30, 75, 100, 130]

  // The nose is 1850/2560 of the way across the frame, and 75.5/160 of the way down.
  expect (seen.point(face.nose) - vec2(0.2227 * east, -0.0281)).length() < 0.002
}

test "a face that's cut by the frame isn't seen" {
  district = district_of([statue(handsome, handsome)])
  expect sight(district, portrait.turned(0.0, 0.4)) is none
  expect sight(district, portrait.turned(0.0, -0.35)) is none
  expect sight(district, portrait.turned(-0.3, 0.0)) is none
  expect sight(district, portrait.turned(-0.25, 0.0))?.score() == 99
}

test "a rock hides the nose from in front, and not from behind" {
  wall = statue([(0, 1000), (159, 1000)], [(0, 1000), (159, 1000)], east: -1.0)
  face = statue(handsome, handsome)
  expect sight(
    district_of([face, Solid { ..wall, foot: vec2(0.0, 75.0), today: lowered(wall) }]),
    portrait,
  ) is none
  expect sight(district_of([Solid { ..wall, foot: vec2(0.0, 125.0) }, face]), portrait)?.crag == 1
}

// From three quarters of the distance, a wall has to be lower to cover the same part of the frame.
fn lowered(wall: Solid) -> List<Corner> { wall.today.map(it => Corner { ..it, z: it.z - 5.0 }) }

test "zooming out costs marks for framing, until the face is too small to read" {
  district = district_of([statue(handsome, handsome)])

  // At half the size, it fills 312 thousandths, which is 252/360 of the way up to the ideal.
  expect sight(district, portrait.zoomed(0.5))?.likeness.marks.framing == 14
  expect sight(district, portrait.zoomed(0.17)) is none
}

test "of two faces in the frame, the camera reports the better" {
  (plain, fine) = (altered(42, 1448), handsome)
  (left, right, better) = each((plain, fine, 1), (fine, plain, 0))
  district = district_of([
    Solid { ..statue(left, left), foot: vec2(-4.0, 100.0) },
    Solid { ..statue(right, right, east: -1.0), foot: vec2(4.0, 100.0) },
  ])

  expect sight(district, portrait)?.crag == better
}
