// Works out where things appear. The view is a piece of a panorama that's wrapped round the hiker,
// so turning and zooming move an outline without changing its shape. Only walking does that.
import math { pi, tau }
import vectors { Vec2, vec2 }
import ../land/district { District }
import ../land/solid { Corner, Solid }
import ../land/trail { Spot, bearing_of }
import ./framing { Framing, radians }

pub const eye_height = 4.0

// A place in the view, in frames right of and below its middle. The frame's edges are at a half.
pub type Point = Vec2<F64>

pub data Lens { eye: Spot, pan: F64, tilt: F64, field: F64 }

pub fn Lens.new(district: District, framing: Framing) -> Lens {
  // Otherwise one framing could earn two scores.
  require district.number == framing.district

  Lens {
    eye: district.trail.spot(framing.pace),
    pan: radians(framing.pan),
    tilt: radians(framing.tilt),
    field: radians(framing.field),
  }
}

// Where something appears that's on this bearing, and rises this much for each meter away.
pub fn Lens.direction(self, bearing: F64, rise: F64) -> Point {
  vec2((bearing - @pan + pi).floor_mod(tau) - pi, @tilt - rise) * (1.0 / @field)
}

pub fn Lens.point(self, spot: Spot, height: F64) -> Point {
  away = spot - @eye
  @direction(bearing_of(away), (height - eye_height) / away.length())
}

// Corners are placed from their foot, so that nothing is torn in two where the panorama joins.
pub fn Lens.points(self, foot: Spot, corners: [Corner]) -> List<Point> {
  (middle, ahead) = (@point(foot, 0.0).x, foot - @eye)
  corners.map(corner => {
    away = ahead + corner.xy()
    aside = away.cross(ahead).atan2(away.dot(ahead))
    vec2(middle + aside / @field, (@tilt - (corner.z - eye_height) / away.length()) / @field)
  })
}

// One of the district's solids, with where each of its corners appears.
pub data Figure { solid: Size, corners: List<Corner>, points: List<Point> }

// Whatever stands within `half_width` frames of the middle, nearest first. The picture and the
// camera's reading both come from this.
pub fn figures(district: District, framing: Framing, half_width: F64) -> List<Figure> {
  spec view = Lens(district, framing)

  // Crag or pine, a solid is left out only if its whole circle is off to one side.
  claim every index, solid in district.solids {
    view.margin(solid) > half_width or any figure in result { figure.solid == index }
  }

  claim every figure in result {
    figure.solid < district.solids.size
      and identical(figure.corners, district.solids[figure.solid].corners(framing.years))
      and identical(figure.points, view.points(district.solids[figure.solid].foot, figure.corners))
  }

  claim every later in 0..result.size {
    every earlier in 0..later {
      not (view.remoteness(district.solids[result[later].solid])
        < view.remoteness(district.solids[result[earlier].solid]))
    }
  }

  lens = Lens(district, framing)
  var found = List<Figure>()
  for index, solid in district.solids {
    if lens.margin(solid) > half_width { continue }
    corners = solid.corners(framing.years)
    found.push(Figure { solid: index, points: lens.points(solid.foot, corners), corners })
  }

  found.sort_by(figure => lens.remoteness(district.solids[figure.solid]))
  found
}

// How many frames it is from the middle to the nearer side of a solid's circle.
fn Lens.margin(self, solid: Solid) -> F64 {
  spread = (solid.radius / (solid.foot - @eye).length()).asin() / @field
  @point(solid.foot, 0.0).x.abs() - spread
}

// Of two circles that don't overlap, the one in front has the shorter tangent from the eye.
fn Lens.remoteness(self, solid: Solid) -> F64 {
  (solid.foot - @eye).length_squared() - solid.radius * solid.radius
}
