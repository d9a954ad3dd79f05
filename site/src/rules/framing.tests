const start = Framing {
  district: 1,
  years: 0,
  pace: 2390,
  pan: 350_000,
  tilt: 10_000,
  field: 40_000,
}

test "turning goes on past north, and tilting stops at the horizon" {
  expect start.turned(0.5, -1.0) == Framing { ..start, pan: 10_000, tilt: 0 }
}

test "zooming keeps the chosen point where it was" {
  // A quarter of the frame up is 20 degrees before and after.
  expect start.zoomed(2.0, up: 0.25) == Framing { ..start, tilt: 15_000, field: 20_000 }
}

test "at the end of its zoom, the camera stays still" {
  closest = start.zoomed(1000.0)
  expect closest.field == narrowest and closest.zoomed(2.0, right: 0.4) == closest
  expect start.zoomed(0.0).field == widest
}

test "a glide takes the short way round" {
  goal = Framing { ..start, pace: 30, pan: 20_000 }
  expect start.toward(goal, 0.5) == Framing { ..start, pace: 10, pan: 5000 }
}

test "a glide ends exactly at its goal" (from: Framing, goal: Framing) {
  expect from.toward(goal, 1.0) == goal
}
