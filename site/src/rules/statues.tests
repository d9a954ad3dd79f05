// Districts with nothing in them but carved rocks, whose readings can be worked out by hand.
import vectors { vec2, vec3 }
import ../land/district { Crag, District }
import ../land/solid { Corner, Solid }
import ./framing { Framing }
import ./profiles { drawn }

// At 100 meters due north, this frame is 16 meters square, and its middle is 24 meters up.
pub const portrait = Framing { district: 1, years: 0, pace: 0, pan: 0, tilt: 11_459, field: 9167 }

// A slab that's 100 meters north, and whose edge follows a profile from the top of that frame down.
// It faces east if `east` is 1.0, and west if it's -1.0.
pub fn statue(today: [(Int, Int)], later: [(Int, Int)], east: F64 = 1.0) -> Solid {
  corners = slab(today, east)
  Solid {
    kind: :tor,
    foot: vec2(0.0, 100.0),
    radius: 12.0,
    sides: 3,
    tints: List.filled(corners.size, 0.0),
    today: corners,
    weathered: slab(later, east),
  }
}

fn slab(profile: [(Int, Int)], east: F64) -> List<Corner> {
  var corners = List<Corner>()
  for line, reach in drawn(profile) {
    up = 31.95 - F64(line) / 10.0
    corners.extend([
      vec3(east * (F64(reach) / 160.0 - 8.0), 0.0, up),
      vec3(east * -9.0, 1.0, up),
      vec3(east * -9.0, -1.0, up),
    ])
  }

  corners
}

// A bare trunk, 20 centimeters thick, that's 50 meters north and this far `east`. Its heights are
// today's and the later one.
pub fn trunk(east: F64, today: F64 = 30.0, later: F64 = 30.0) -> Solid {
  Solid {
    kind: :pine,
    foot: vec2(east, 50.0),
    radius: 0.1,
    sides: 3,
    tints: List.filled(6, 0.0),
    today: trunk_ring(0.0) + trunk_ring(today),
    weathered: trunk_ring(0.0) + trunk_ring(later),
  }
}

fn trunk_ring(up: F64) -> List<Corner> {
  [vec3(-0.1, 0.0, up), vec3(0.0, 0.1, up), vec3(0.1, 0.0, up)]
}

// The solids' feet are measured from the start of the trail, and any pines come last.
pub fn district_of(solids: [Solid]) -> District {
  plain = District(1)
  placed = solids.map(solid => Solid { ..solid, foot: solid.foot + plain.trail.spot(0) })
  crags = placed
    .filter(solid => solid.kind != :pine)
    .map(solid => Crag { name: "Test Tor", foot: solid.foot, height: 32.0, lookout: 0 })
  District { ..plain, crags, solids: placed }
}
