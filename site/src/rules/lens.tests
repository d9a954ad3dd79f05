import ./framing { Bearing, Field }
import ../land/trail { Pace }
import ./statues { district_of, portrait, trunk }

test "whatever is left out is wholly outside the frame" (pace: Pace, pan: Bearing, field: Field) {
  district = District(1)
  shot = Framing { ..portrait, pace, pan, field }
  (lens, kept) = (Lens(district, shot), figures(district, shot, 0.5).map(it => Int(it.solid)))
  for i, solid in district.solids {
    if kept.has(i) { continue }
    points = lens.points(solid.foot, solid.today + solid.weathered)
    expect points.all(it => it.x > 0.5) or points.all(it => it.x < -0.5)
  }
}

test "a pine beside a crag's near side is behind it, though the pine's foot is closer" {
  // A line north crosses the crag's circle from 97 to 103 meters, though its foot is 107 away.
  crag = Solid { ..trunk(0.0), kind: :tor, foot: vec2(37.9, 100.0), radius: 38.0 }
  pine = Solid { ..trunk(0.0), foot: vec2(0.0, 105.0) }
  expect figures(district_of([crag, pine]), portrait, 0.5).map(it => it.solid) == [0, 1]
}
