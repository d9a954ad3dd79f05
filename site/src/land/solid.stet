// Anything that stands up from the ground, and so can hide something else.
import vectors { Vec3 }
import ./trail { Spot }

pub const long_sleep = 10_000

// How much weather there has been since today.
pub type Years = Int where 0 <= it <= long_sleep

// A tor is a tower of rock, and a ridge lies on its side.
pub type Kind = tor | ridge | pine

// Meters east, north and up from the middle of a solid's foot.
pub type Corner = Vec3<F64>

// A skin over a stack of rings, each of which has `sides` corners. Nothing of it is further than
// `radius` from its foot, as seen from above.
pub data Solid {
  kind: Kind,
  foot: Spot,
  radius: F64,
  sides: Size,
  today: List<Corner>,
  weathered: List<Corner>,
  // How pale each facet is, from -1 to 1.
  tints: List<F64>,
} where sides >= 3 and weathered.size == today.size and tints.size == today.size

pub fn Solid.corners(self, years: Years) -> List<Corner> {
  if years == 0 { return @today }
  share = F64(years) / F64(long_sleep)
  List.filled_by(@today.size, i => @today[i].mix(@weathered[i], share))
}

pub fn Solid.facet_count(self) -> Int { @today.size - @sides }

// A facet's four corners, which go clockwise when it's seen from outside.
pub fn Solid.facet(self, first: Int) -> (Int, Int, Int, Int) {
  next = if (first + 1) % @sides == 0 { first + 1 - @sides } else { first + 1 }
  (first, next, next + @sides, first + @sides)
}
