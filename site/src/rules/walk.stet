// How the camera turns when the hiker moves.
import ../land/district { Crag, District }
import ../land/trail { Spot, bearing_of, paces }
import ./framing { Framing, angle_of, degree, part, radians }
import ./lens { Lens, Point, eye_height }

// The view on arriving in a district: its first crag, from a little way off.
pub fn trailhead(district: District) -> Framing {
  crag = district.crags[0]
  start = Framing {
    district: district.number,
    years: 0,
    pace: district.trailhead,
    pan: 0,
    tilt: 0,
    field: 60 * degree,
  }

  start.aimed(angle_of(bearing_of(way_to(district, start, crag))), 19 * degree, start.field)
}

fn way_to(district: District, framing: Framing, crag: Crag) -> Spot {
  crag.foot - district.trail.spot(framing.pace)
}

// The nearest crag that's roughly at a point of the view.
pub fn crag_at(district: District, framing: Framing, point: Point) -> Size? {
  lens = Lens(district, framing)
  var hits = List<Size>()
  for i, crag in district.crags {
    meters_a_frame = way_to(district, framing, crag).length() * lens.field
    half_width = if district.solids[i].kind == :ridge { 30.0 } else { 22.0 }
    (foot, top) = (lens.point(crag.foot, 0.0), lens.point(crag.foot, crag.height + 4.0))
    if (point.x - foot.x).abs() * meters_a_frame < half_width and top.y < point.y < foot.y {
      hits.push(i)
    }
  }

  hits.min_by(i => way_to(district, framing, district.crags[i]).length())
}

// The crag that the camera is trained on: one in the middle, that fills much of the frame.
pub fn subject(district: District, framing: Framing) -> Size? {
  index = try crag_at(district, framing, Point.zero())
  distance = way_to(district, framing, district.crags[index]).length()
  meters_a_frame = distance * radians(framing.field)
  if meters_a_frame < 140.0 { index } else { none }
}

// Frames the upper part of a crag, from where the hiker stands.
pub fn close_up(district: District, framing: Framing, index: Size) -> Framing {
  crag = district.crags[index]
  way = way_to(district, framing, crag)
  rise = (0.72 * crag.height - eye_height) / way.length()
  framing.aimed(angle_of(bearing_of(way)), angle_of(rise), angle_of(56.0 / way.length()))
}

// Walks on by some paces, or back if they're negative. The camera stays on the `tracked` crag, at
// the same size, and otherwise turns as the trail does.
pub fn walked(district: District, from: Framing, count: Int, tracked: Size?) -> Framing {
  to = Framing { ..from, pace: (from.pace + count).floor_mod(paces) }
  index = tracked else return to.aimed(
    to.pan + heading(district, to) - heading(district, from),
    to.tilt,
    to.field,
  )

  crag = district.crags[index]
  way = way_to(district, to, crag)
  growth = way_to(district, from, crag).length() / way.length()
  aside = part(from.field, Lens(district, from).point(crag.foot, 0.0).x * growth)
  to.aimed(angle_of(bearing_of(way)) - aside, part(from.tilt, growth), part(from.field, growth))
}

// This looks well along the trail, so that the view doesn't swing at every kink.
fn heading(district: District, framing: Framing) -> Int {
  angle_of(
    bearing_of(district.trail.spot(framing.pace + 110) - district.trail.spot(framing.pace - 70))
  )
}
