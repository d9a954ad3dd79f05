// The footpath, which winds once round a district and ends where it began.
import math { tau }
import random { Rng }
import vectors { Vec2, vec2 }

pub const paces = 2400
pub type Pace = Int where 0 <= it < paces

// A place on the ground, in meters east and north of the middle of the district.
pub type Spot = Vec2<F64>

const mean_radius = 165.0

// A circle with some waves added to it, which can't cross itself.
pub type Trail { waves: List<Wave> }
data Wave { count: F64, size: F64, phase: F64 }

pub fn Trail.new(edit rng: Rng) -> Trail {
  var waves = List<Wave>()
  for (count, size) in [(2.0, 16.0), (3.0, 12.0), (5.0, 42.0), (13.0, 3.0)] {
    waves.push(Wave { count, size, phase: rng.float() * tau })
  }

  Trail { waves }
}

pub fn Trail.spot(self, pace: Int) -> Spot {
  angle = F64(pace.floor_mod(paces)) * tau / F64(paces)
  toward(angle) * (mean_radius + @waves.sum(it => it.size * (it.count * angle + it.phase).sin()))
}

// Evenly spaced spots all the way round.
pub fn Trail.spots(self, count: Size) -> List<Spot> {
  List.filled_by(count, i => @spot(i * paces / count))
}

pub fn Trail.nearest(self, spot: Spot) -> Pace {
  var nearest: Pace = 0
  var least = F64.infinity()
  for pace in 0..paces by 4 {
    distance = (@spot(pace) - spot).length()
    if distance < least { (nearest, least) = (pace, distance) }
  }

  nearest
}

// A step of one meter on a compass bearing, which is in radians clockwise from north.
pub fn toward(bearing: F64) -> Spot { vec2(bearing.sin(), bearing.cos()) }

pub fn bearing_of(step: Spot) -> F64 { step.x.atan2(step.y) }
