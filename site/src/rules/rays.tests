// Checks the camera on real districts by casting rays at the solids' facets. That shares nothing
// with the lens, the silhouettes or the sorting of what's in front.
import math { pi }
import vectors { vec2, vec3 }
import ../land/district { District }
import ../land/solid { Corner, Solid }
import ./camera { sight }
import ./framing { Framing }
import ./lens { Point }
import ./walk { close_up, trailhead }

data Ray { from: Corner, way: Corner }

fn ray_through(district: District, shot: Framing, point: Point) -> Ray {
  (spot, radian) = (district.trail.spot(shot.pace), 180_000.0 / pi)
  bearing = (F64(shot.pan) + point.x * F64(shot.field)) / radian
  rise = (F64(shot.tilt) - point.y * F64(shot.field)) / radian
  Ray { from: vec3(spot.x, spot.y, 4.0), way: vec3(bearing.sin(), bearing.cos(), rise) }
}

// How many meters away the ray first meets a solid, today or in ten thousand years.
fn Ray.meets(self, solid: Solid, is_later: Bool) -> F64? {
  from = @from - vec3(solid.foot.x, solid.foot.y, 0.0)
  if from.xy().cross(@way.xy()).abs() > solid.radius { return none }
  corners = if is_later { solid.weathered } else { solid.today }
  var distances = List<F64>()
  for at in 0..corners.size - solid.sides {
    beside = at / solid.sides * solid.sides + (at + 1) % solid.sides
    (a, b) = (corners[at] - from, corners[beside] - from)
    (c, d) = (corners[beside + solid.sides] - from, corners[at + solid.sides] - from)

    // A facet may be twisted. What's painted is the part that's covered however it's cut in two.
    one_cut = @crosses(a, b, c) else @crosses(a, c, d) else continue
    other_cut = @crosses(a, b, d) else @crosses(b, c, d) else continue
    distances.push(min(one_cut, other_cut))
  }

  distances.min()
}

// How far away the ray crosses a triangle, whose corners are measured from the ray's start.
fn Ray.crosses(self, a: Corner, b: Corner, c: Corner) -> F64? {
  (u, v, w) = (b.cross(c).dot(@way), c.cross(a).dot(@way), a.cross(b).dot(@way))
  if min(u, min(v, w)) < 0.0 and max(u, max(v, w)) > 0.0 { return none }
  distance = a.dot(b.cross(c)) / (u + v + w)
  if distance > 0.0 { distance } else { none }
}

// The solids that a point of the view looks through, nearest first, each with how high up it's met.
pub fn solids_at(district: District, shot: Framing, point: Point) -> List<(Int, F64)> {
  ray = ray_through(district, shot, point)
  var met = List<(F64, Int)>()
  for i, solid in district.solids {
    if ray.meets(solid, shot.years > 0) is some(distance) { met.push((distance, i)) }
  }

  met.sorted().map(((distance, i)) => (i, ray.from.z + ray.way.z * distance))
}

type Finding = clear | hidden | missed

fn look(district: District, shot: Framing, point: Point, crag: Int) -> Finding {
  match solids_at(district, shot, point).find_where(it => it.0 == crag) {
    none => :missed
    some(0) => :clear
    else => :hidden
  }
}

// Points on every side, up to half a scan line away. The camera rounds its reaches, and draws a
// facet's edges straight where the panorama bends them a little, so it can be out by a hair.
fn around(point: Point) -> List<Point> {
  List.filled_by(32, i => {
    angle = F64(i) * pi / 4.0
    point + vec2(angle.cos(), angle.sin()) * (1.0 / F64(320 << (i / 8)))
  })
}

test "a reported outline runs between a crag that can be seen and the air beside it" {
  set_time_limit(5m)
  district = District(each(1, 2, 3))
  var faces = 0
  for step in 0..240 {
    // She looks at crags near and far, so that others often stand in the way.
    start = Framing { ..trailhead(district), pace: step * 37 % 2400, years: step / 12 % 2 * 10_000 }
    shot = close_up(district, start, step % 12).turned(0.2 * F64(step % 5 - 2), 0.0)
    seen = sight(district, shot) else continue
    faces += 1
    face = seen.likeness.face
    for at in [0, face.brow, face.nose, face.mouth, face.chin, seen.outline.reaches.size - 1] {
      near = around(seen.point(at))
      expect near.any(point => look(district, shot, point, seen.crag) == :clear)
      expect near.any(point => look(district, shot, point, seen.crag) == :missed)
    }
  }

  expect faces >= 40
}
