import vectors { vec2 }
import ../land/district { district_count }
import ../land/solid { Solid }
import ./camera { sight }
import ./marks { Likeness }
import ./names { local_name }
import ./profiles { handsome }
import ./statues { district_of, portrait, statue }

test "a close-up from a crag's lookout is trained on that crag" {
  district = District(each(1, 2, 3))
  for i, crag in district.crags {
    expect subject(
      district,
      close_up(district, Framing { ..trailhead(district), pace: crag.lookout }, i),
    ) == i
  }
}

test "the sky above a crag isn't the crag" {
  district = District(1)
  expect crag_at(district, trailhead(district), vec2(0.0, 0.0)) == 0
  expect crag_at(district, trailhead(district), vec2(0.0, -0.7)) is none
}

test "of two crags in line the nearer is chosen, and it's the subject only once it's large" {
  face = statue(handsome, handsome)
  district = district_of([
    Solid { ..face, foot: vec2(0.0, 200.0) },
    Solid { ..face, foot: vec2(0.0, 150.0) },
  ])
  shot = Framing { ..portrait, tilt: 5000 }
  expect crag_at(district, shot, vec2(0.0, 0.0)) == 1

  // At 150 meters, a frame of 53.5 degrees is 140 meters wide.
  expect subject(district, Framing { ..shot, field: 53_000 }) == 1
  expect subject(district, Framing { ..shot, field: 54_000 }) is none
}

test "with no crag to track, the camera turns as the trail does" {
  // However the trail winds, going once round it clockwise is one whole turn to the right.
  district = District(1)
  var from = trailhead(district), turned = 0
  for _ in 0..paces / 10 {
    to = walked(district, from, 10, none)
    turned += (to.pan - from.pan + 180 * degree).floor_mod(360 * degree) - 180 * degree
    from = to
  }

  expect turned == 360 * degree
}

test "the top of a tracked crag stays put in the frame" {
  district = District(1)
  crag = district.crags[0]
  from = close_up(district, trailhead(district), 0).zoomed(1.5).turned(0.2, 0.1)
  count = each(-60, 1, 60)
  to = walked(district, from, count, 0)
  (before, after) = (Lens(district, from), Lens(district, to))
  expect to.pace == (from.pace + count).floor_mod(paces)
  expect (before.point(crag.foot, crag.height) - after.point(crag.foot, crag.height)).length()
    < 0.001
}

test "a walk right round the trail ends with the view that it began with" {
  district = District(1)
  var framing = trailhead(district)
  for _ in 0..24 { framing = walked(district, framing, 100, none) }
  expect framing == trailhead(district)
}

test "every district has its Old Man, who can be seen from the trailhead" {
  district = District(each(1..=district_count))
  expect sight(district, close_up(district, trailhead(district), 0))?.crag == 0
}

// A postcard is only a framing. If these change, so have the pictures in everyone's albums.
test "known framings earn the scores that they always have" {
  (number, today, later) = each((1, 86, 72), (2, 79, 48), (77, 83, 64))
  district = District(number)
  shot = close_up(district, trailhead(district), 0)
  expect sight(district, shot)?.score() == today
  expect sight(district, shot.after(10_000))?.score() == later
}

fn stirred(digest: Int, numbers: [Int]) -> Int {
  var mixed = digest
  for number in numbers { mixed = (mixed * 31 + number).floor_mod(1_000_000_007) }
  mixed
}

test "every crag and pine of every district stands as it always has, to the centimeter" {
  set_time_limit(5m)
  var digest = 0
  for number in 1..=district_count {
    district = District(number)
    for solid in district.solids {
      for corner in solid.today + solid.weathered {
        spot = corner.xy() + solid.foot - district.trail.spot(0)
        digest = stirred(digest, [spot.x, spot.y, corner.z].map(it => part(100, it)))
      }
    }
  }

  expect digest == 204_421_016
}

test "views of every crag, all round a trail, are read and named as they always have been" {
  set_time_limit(5m)
  district = District(1)
  var faces = 0, digest = 0
  for step in 0..600 {
    start = Framing { ..trailhead(district), pace: step * 4, years: step / 12 % 2 * 10_000 }
    seen = sight(district, close_up(district, start, step % 12)) else continue
    Likeness { face, marks, .. } = seen.likeness
    faces += 1
    digest = stirred(digest, [
      step,
      seen.crag,
      Int(seen.gaze),
      face.brow,
      face.nose,
      face.mouth,
      face.chin,
    ])
    digest = stirred(digest, [marks.brow, marks.nose, marks.lips, marks.chin, marks.framing])
    digest = stirred(digest, local_name(district, seen).bytes.map(it => Int(it)))
  }

  expect faces == 231 and digest == 451_353_524
}
