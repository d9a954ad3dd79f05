import random
import vectors { vec2 }

test "a solid stays above the ground and inside its radius" (seed: u16, is_favored: Bool) {
  var rng = random.new(seed)
  foot = vec2(0.0, 0.0)
  for solid in [
    tor(edit rng, foot, 1.0, is_favored),
    ridge(edit rng, foot, 2.0, is_favored),
    pine(edit rng, foot, 15.0, 0.0),
  ] {
    corners = solid.corners(0) + solid.corners(10_000)
    expect corners.all(it => it.z >= 0.0 and it.xy().length() <= solid.radius + 0.001)
  }
}

test "weather takes rock away, and never adds any" (seed: u16) {
  var rng = random.new(seed)
  today = Relief(edit rng, 20)
  later = today.weathered(edit rng)
  for at, height in later.heights { expect height <= today.heights[at] }
  expect later.heights != today.heights
}

test "the weather works evenly through the years" {
  var rng = random.new(1)
  tree = pine(edit rng, vec2(0.0, 0.0), 8.0, 12.0)
  (years, height) = each((0, 8.0), (2500, 9.0), (10_000, 12.0))
  expect tree.corners(years).last()?.z == height
}
