// Everything that decides what the camera sees. It's all whole numbers, and the window's size isn't
// among them, so a framing can be saved and taken up again exactly.
import json { Json }
import ../land/district { DistrictNumber }
import ../land/solid { Years }
import ../land/trail { Pace, paces }

// Angles are counted in thousandths of a degree.
pub const degree = 1000
pub const full_turn = 360 * degree
pub const narrowest = 4 * degree
pub const widest = 60 * degree
const lowest_tilt = 0
const highest_tilt = 55 * degree

pub type Bearing = Int where 0 <= it < full_turn
pub type Tilt = Int where lowest_tilt <= it <= highest_tilt
pub type Field = Int where narrowest <= it <= widest

// The `field` is the angle from one side of the frame to the other.
pub data Framing {
  district: DistrictNumber,
  years: Years,
  pace: Pace,
  pan: Bearing,
  tilt: Tilt,
  field: Field,
}

pub Framing is Json

pub fn Framing.after(self, years: Years) -> Framing { Framing { ..self, years } }

// Points the camera as near to these angles as it will go.
pub fn Framing.aimed(self, pan: Int, tilt: Int, field: Int) -> Framing {
  Framing {
    ..self,
    pan: pan.floor_mod(full_turn),
    tilt: tilt.clamp(lowest_tilt, highest_tilt),
    field: field.clamp(narrowest, widest),
  }
}

// Turns the camera right and up, by these shares of the frame.
pub fn Framing.turned(self, right: F64, up: F64) -> Framing {
  @aimed(@pan + part(@field, right), @tilt + part(@field, up), @field)
}

// Magnifies the view about a point, which is given in frames right of and above the middle.
pub fn Framing.zoomed(self, scale: F64, right: F64 = 0.0, up: F64 = 0.0) -> Framing {
  field = part(@field, 1.0 / scale).clamp(narrowest, widest)
  @aimed(@pan + part(@field - field, right), @tilt + part(@field - field, up), field)
}

// The framing that's a `share` of the way to `goal`, going the short way round.
pub fn Framing.toward(self, goal: Framing, share: F64) -> Framing {
  require 0.0 <= share <= 1.0

  pace = (@pace + part(short_way(@pace, goal.pace, paces), share)).floor_mod(paces)
  Framing { ..goal, pace }.aimed(
    @pan + part(short_way(@pan, goal.pan, full_turn), share),
    @tilt + part(goal.tilt - @tilt, share),
    @field + part(goal.field - @field, share),
  )
}

pub fn short_way(from: Int, to: Int, round: Int) -> Int {
  (to - from + round / 2).floor_mod(round) - round / 2
}

pub fn part(whole: Int, share: F64) -> Int {
  (F64(whole) * share).round().to_int_clamped(-1_000_000_000, 1_000_000_000)
}

pub fn radians(angle: Int) -> F64 { (F64(angle) / F64(degree)).to_radians() }
pub fn angle_of(in_radians: F64) -> Int { part(degree, in_radians.to_degrees()) }

// What the camera prints along the bottom of its frame.
pub fn Framing.summary(self) -> Text {
  zoom = F64(widest) / F64(@field)
  "pace {@pace} · {@pan / degree}° · up {@tilt / degree}° · {zoom.to_fixed(1)}×"
}
