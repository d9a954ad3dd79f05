// Builds tors, ridges and pines.
import math { pi, tau }
import random { Rng }
import vectors { Vec3 }
import ./chance { between, slopes }
import ./relief { Relief, sides }
import ./solid { Corner, Kind, Solid }
import ./trail { Spot, toward }

const ring_gap = 0.9

// No crag spreads further than this from its foot.
pub const crag_radius = 38.0
pub const pine_radius = 3.6

// If it `is_favored`, the tor has the makings of a face that looks out on the bearing `heading`.
pub fn tor(edit rng: Rng, foot: Spot, heading: F64, is_favored: Bool) -> Solid {
  rings = 48 + rng.below(30)
  var relief = Relief(edit rng, rings)
  if is_favored { relief.favor(edit rng, 0, rings - 5 - rng.below(4)) }
  girth = between(edit rng, 9.0, 11.5)

  // Broad cheeks would hide the hollows of a profile.
  width = between(edit rng, 0.8, if is_favored { 1.0 } else { 1.45 })
  swell = slopes(edit rng, rings, 26)
  lean = toward(rng.float() * tau) * between(edit rng, 0.0, 0.07)
  crag(:tor, foot, relief, relief.weathered(edit rng), (ring, side, height) => {
    up = F64(ring) * ring_gap
    skirt = 5.0 * (-up / 3.0).exp() + 7.0 * (-up * up / 300.0).exp()
    core = (girth + 1.7 * swell[ring]) * (1.0 + (width - 1.0) * turn(side).sin().powi(2))
    radius = (core + skirt + height) * rounding(rings - 1 - ring, 5)
    dip = 0.05 * min(radius, up) * (turn(side) + 1.0).sin()
    Vec3.of(toward(heading + turn(side)) * radius + lean * up, up + dip)
  })
}

// The ridge runs along the bearing `heading`, and a favored one has a face that looks at the sky.
pub fn ridge(edit rng: Rng, foot: Spot, heading: F64, is_favored: Bool) -> Solid {
  rings = 60
  var relief = Relief(edit rng, rings)
  if is_favored { relief.favor(edit rng, 0, rings - 12 - rng.below(3)) }
  girth = between(edit rng, 17.0, 21.0)
  swell = slopes(edit rng, rings, 26)
  crag(:ridge, foot, relief, relief.weathered(edit rng), (ring, side, height) => {
    radius = (girth + 1.5 * swell[ring] + 1.25 * height) * rounding(min(ring, rings - 1 - ring), 14)
    along = toward(heading) * (F64(ring - rings / 2) * 1.25 * ring_gap)
    up = max(radius * turn(side).cos(), 0.0)
    across =
      toward(heading - pi / 2.0) * (radius * turn(side).sin() * (0.6 + 0.5 * (-up / 5.0).exp()))
    Vec3.of(along + across, up)
  })
}

// Wraps a crag's relief round it. `place` takes a ring, a side and the relief's height there.
fn crag(
  kind: Kind,
  foot: Spot,
  today: Relief,
  later: Relief,
  place: fn(Int, Int, F64) -> Corner,
) -> Solid {
  count = today.heights.size
  Solid {
    kind,
    foot,
    radius: crag_radius,
    sides,
    today: List.filled_by(count, at => place(at / sides, at % sides, today.heights[at])),
    weathered: List.filled_by(count, at => place(at / sides, at % sides, later.heights[at])),
    tints: today.softness.map(soft => 1.0 - 2.0 * soft),
  }
}

fn turn(side: Int) -> F64 { F64(side) * tau / F64(sides) }

// Closes the end of a crag over its last few rings.
fn rounding(from_end: Int, rings: Int) -> F64 {
  left = 1.0 - F64(min(from_end, rings)) / F64(rings)
  (1.0 - left * left).pow(0.7)
}

// The radius and height of each ring of a pine that's one meter tall.
const pine_rings = [
  (0.025, 0.0), (0.025, 0.16), (0.24, 0.14), (0.1, 0.42), (0.18, 0.39), (0.06, 0.68), (0.12, 0.65),
  (0.0, 1.0),
]

// A pine's heights are today's and the later one, and either may be zero.
pub fn pine(edit rng: Rng, foot: Spot, today: F64, later: F64) -> Solid {
  twist = rng.float() * tau
  var corners = List<Corner>()
  for (radius, up) in pine_rings {
    for side in 0..5 {
      corners.push(Vec3.of(toward(twist + F64(side) * tau / 5.0) * radius, up))
    }
  }

  Solid {
    kind: :pine,
    foot,
    radius: pine_radius,
    sides: 5,
    today: corners.map(corner => corner * today),
    weathered: corners.map(corner => corner * later),
    tints: List.filled(corners.size, between(edit rng, -1.0, 1.0)),
  }
}
