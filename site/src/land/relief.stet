// The ledges and clefts on a crag, before they're wrapped round it, and what the weather does to
// them.
import random { Rng }
import ./chance { between, blocks, slopes }

pub const sides = 18

// How many meters the rock stands out, for each side of each ring from the bottom up.
pub data Relief { rings: Size, heights: List<F64>, softness: List<F64> }

// Lays down beds of harder and softer stone, and splits them with upright joints.
pub fn Relief.new(edit rng: Rng, rings: Size) -> Relief {
  var heights = List<F64>(), softness = List<F64>()
  var joints = blocks(edit rng, sides, 2)
  ribs = List.filled_by(sides / 2, _ => slopes(edit rng, rings, 9))
  ledges = List.filled_by(sides / 3, _ => overhangs(edit rng, rings))
  while heights.size < rings * sides {
    if rng.chance(0.2) { joints = blocks(edit rng, sides, 2) }
    soft = rng.float()
    stones = blocks(edit rng, sides, 4)
    thickness = min(2 + rng.below(4), rings - heights.size / sides)
    for layer in 0..thickness {
      ring = heights.size / sides
      seam = if layer == 0 { 0.3 } else { 0.0 }
      for side in 0..sides {
        lumps = 1.2 * joints[side]
          + 0.5 * stones[side]
          + 0.9 * ribs[side / 2][ring]
          + ledges[side / 3][ring]
          - 0.8
        heights.push(lumps - 0.5 * soft - seam + between(edit rng, -0.12, 0.12))
        softness.push((soft - 0.3 * stones[side]).clamp(0.0, 1.0))
      }
    }
  }

  Relief { rings, heights, softness }
}

// Rain runs off a ledge and undercuts it, so from below each one juts out sharply and slopes back
// in.
fn overhangs(edit rng: Rng, rings: Size) -> List<F64> {
  var heights = List<F64>()
  boldness = between(edit rng, 0.45, 1.0)
  while heights.size < rings {
    length = [2, 2, 2, 3, 4, 6, 7][rng.below(7)]
    jut = boldness * F64(length) * between(edit rng, 0.35, 0.65)
    for left in reverse 0..length { heights.push(jut * F64(left) / F64(length - 1)) }
  }

  heights.truncate(rings)
  heights
}

// Gives chance a nudge: on one side, the beds from ring `top` down take the rhythm of a profile.
// The camera is never told, and has to find it like any other.
pub fn Relief.favor(edit self, edit rng: Rng, side: Int, top: Int) {
  for down, height in rhythm(edit rng) {
    for (offset, share) in [(-2, 0.7), (-1, 0.9), (0, 0.93), (1, 0.9), (2, 0.7)] {
      at = (top - down) * sides + (side + offset).floor_mod(sides)

      // Only the middle side has the whole nose, so the likeness is lost from other bends.
      wanted = if offset == 0 { height } else { min(height, 0.35 * height) - 0.7 }
      @heights[at] += (wanted + 1.7 - @heights[at]) * share
    }
  }
}

// From the forehead to the throat: how many rings each stroke takes, and how far out it ends.
table Stroke | fewest: Int | most: Int | low: F64 | high: F64 {
  forehead   | 4           | 5         | -0.2     | 1.0
  bridge     | 2           | 3         | -1.6     | -0.7
  nose       | 5           | 7         | 2.6      | 5.2
  under_nose | 1           | 2         | -0.5     | 0.3
  upper_lip  | 2           | 2         | 0.6      | 1.4
  mouth      | 1           | 1         | -0.7     | 0.0
  lower_lip  | 1           | 1         | 0.3      | 1.1
  crease     | 1           | 2         | -1.2     | -0.5
  chin       | 2           | 3         | -0.1     | 1.5
  jaw        | 1           | 1         | -0.8     | -0.3
  throat     | 2           | 2         | -4.0     | -3.0
  neck       | 3           | 3         | -4.0     | -2.5
}

fn rhythm(edit rng: Rng) -> List<F64> {
  var heights: List<F64> = [-1.0]
  for stroke in Stroke.all {
    (from, to) = (heights[heights.size - 1], between(edit rng, stroke.low, stroke.high))
    length = stroke.fewest + rng.below(stroke.most - stroke.fewest + 1)
    for i in 1..=length { heights.push(from + (to - from) * F64(i) / F64(length)) }
  }

  heights
}

// The same rock after ten thousand years. Edges are rounded, soft beds are eaten back, and here and
// there a ledge has dropped off.
pub fn Relief.weathered(self, edit rng: Rng) -> Relief {
  var heights = @heights
  harshness = between(edit rng, 0.35, 1.3)
  for at in sides..heights.size - sides {
    exposure = max(@heights[at] - (@heights[at - sides] + @heights[at + sides]) / 2.0, 0.0)
    heights[at] -= harshness
      * (0.34 * exposure + 0.14 * max(@heights[at], 0.0) + 0.6 * @softness[at] + 0.6)
  }

  for _ in 0..7 {
    (bottom, left) = (rng.below(@rings), rng.below(sides))
    scar = between(edit rng, -0.5, 1.5)
    for ring in bottom..min(bottom + 8, @rings) {
      for side in left..left + 3 {
        at = ring * sides + side % sides
        heights[at] = min(heights[at], scar)
      }
    }
  }

  Relief { ..self, heights }
}
