// Aiming the camera, and what's painted in the viewfinder.
import test_tabs { TestColor, css, wait }
import ./hiker { Bearings, bearings, come_back, finder, painted, pixel_at, set_out }
import ./land/district { District }
import ./rules/framing { Framing }
import ./rules/lens { Point }
import ./rules/rays { solids_at }
import ./rules/samples { face_in, far_off, old_man_86 }

with test_tabs

test "the page paints sky, rock and grass, and paints again when the camera turns" {
  set_time_limit(5m)
  tab = set_out()
  canvas = css("#landscape")
  (sky, grass) = (tab.color_at(canvas, 640.0, 5.0), tab.color_at(canvas, 640.0, 640.0))
  rock = painted(tab, Point.zero())
  expect sky.b > sky.r and grass.g > grass.b and rock.r > rock.g
  for _ in 0..12 { tab.press("up") }
  overhead = painted(tab, Point.zero())
  expect overhead.b > overhead.r
}

test "dragging a quarter of the frame turns by a quarter of sixty degrees" {
  set_time_limit(5m)
  tab = set_out()
  start = bearings(tab)
  (from, to) = (pixel_at(vec2(0.0, -0.125)), pixel_at(vec2(-0.25, 0.125)))
  tab.point_at(finder, from.x, from.y)
  tab.pointer_down()
  tab.point_at(finder, to.x, to.y)
  tab.pointer_up()
  tab.point_at(finder, 700.0, 200.0)
  wait(1s)
  expect bearings(tab) == Bearings { ..start, pan: (start.pan + 15) % 360, tilt: start.tilt + 15 }
}

test "the buttons, the keys, the wheel and a pinch all zoom" {
  set_time_limit(5m)
  tab = set_out()
  expect tab.is_disabled("Zoom out")
  tab.click("Zoom in")
  tab.press("e")
  expect bearings(tab).zoom == "1.4×"
  tab.press("q")
  expect bearings(tab).zoom == "1.2×"
  tab.scroll_by(finder, 0.0, 500.0)
  expect bearings(tab).zoom == "1.0×"
  tab.finger_down(finder, 600.0, 400.0)
  tab.finger_down(finder, 700.0, 400.0, finger: 2)
  tab.finger_move(finder, 800.0, 400.0, finger: 2)
  expect bearings(tab).zoom == "2.0×"
}

test "a click on a crag zooms in on it, unless a key takes over" {
  set_time_limit(5m)
  tab = set_out()
  tab.click(finder)
  tab.press("left")
  wait(1s)
  expect bearings(tab).zoom == "1.0×"
  tab.click(finder)
  wait(1s)
  expect bearings(tab).zoom > "1.5×"
}

test "the pencil marks each feature where the painted rock meets the sky, until it's put away" {
  set_time_limit(5m)
  seen = face_in(old_man_86)
  face = seen.likeness.face
  tab = set_out()
  tab.click(css(".viewfinder"))
  wait(2s)
  spots = [face.brow, face.nose, face.upper_lip, face.chin].map(at => pixel_at(seen.point(at)))
  outward = 5.0 * seen.gaze.axes().1.x
  for spot in spots {
    expect tab.color_at(css("#pencil"), spot.x, spot.y)
      == TestColor { r: 210, g: 69, b: 42, a: 255 }
    rock = tab.color_at(css("#landscape"), spot.x - outward, spot.y)
    sky = tab.color_at(css("#landscape"), spot.x + outward, spot.y)
    expect rock.r > rock.g and sky.b > rock.b + 20
  }

  tab.click("Pencil")
  expect tab.color_at(css("#pencil"), spots[1].x, spots[1].y).a == 0
}

test "in ten thousand years, a dotted line shows where the nose was" {
  set_time_limit(5m)
  young = face_in(old_man_86)
  tip = pixel_at(young.point(young.likeness.face.nose))
  tab = set_out()
  tab.set_reduced_motion(true)
  tab.click(css(".viewfinder"))
  tab.press("t")
  wait(500ms)
  expect [-2.0, -1.0, 0.0, 1.0].any(aside => {
    dot = tab.color_at(css("#pencil"), tip.x + aside, tip.y)
    dot.a > 0 and dot.r > 2 * dot.g
  })

  air = tab.color_at(css("#landscape"), tip.x - 5.0, tip.y)
  expect air.b > air.r
}

// Whether something holds for a few pixels all round a point, so that no edge runs through it.
fn all_round(point: Point, holds: fn(Point) -> Bool) -> Bool {
  [(0.0, 0.0), (1.0, 1.0), (1.0, -1.0), (-1.0, 1.0), (-1.0, -1.0)].all(
    ((x, y)) => holds(point + vec2(x, y) * 0.006)
  )
}

fn grid(count: Int) -> List<Point> {
  List.filled_by(
    count * count,
    i => vec2(F64(i % count), F64(i / count)) * (0.98 / F64(count - 1)) - vec2(0.49, 0.49),
  )
}

// What hides a face from the camera has to hide it from her too. Below these heights are the pines'
// trunks and the grass on the crags.
test "pines are painted in front of the crags that they hide, right across the frame" {
  set_time_limit(5m)
  district = District(1)
  shot = Framing { district: 1, years: 0, pace: 448, pan: 235_000, tilt: 5545, field: 17_175 }
  tab = come_back([], view: shot)
  pines = grid(15).filter(point => all_round(point, near => {
    met = solids_at(district, shot, near)
    met.first() is some((first, height))
      and first >= 12
      and height > 4.0
      and met.any(it => it.0 < 12)
  }))

  rocks = grid(7).filter(point => all_round(point, near => {
    solids_at(district, shot, near).first() is some((first, height))
      and first < 12
      and height > 14.0
  }))

  expect pines.size >= 8 and pines.any(it => it.x.abs() > 0.3) and rocks.size >= 8
  expect pines.map(it => painted(tab, it)).all(it => it.g > it.r)
  expect rocks.map(it => painted(tab, it)).all(it => it.r > it.g)
}

// Stone is dark in the shade, and warm in the sun.
fn is_sky(color: TestColor) -> Bool { color.b > 170 and color.b > color.r }

test "where the weather has taken rock away, the sky is painted" {
  set_time_limit(5m)
  later = far_off.zoomed(2.5)
  (district, today) = (District(2), later.after(0))
  gone = grid(50).filter(
    point => point.y < 0.1 and all_round(point, near => {
      not solids_at(district, today, near).is_empty()
        and solids_at(district, later, near).is_empty()
    })
  )

  expect gone.size >= 8
  before = come_back([], view: today)
  expect gone.count(it => is_sky(painted(before, it))) == 0
  after = come_back([], view: later, browser: "later")
  expect gone.count(it => is_sky(painted(after, it))) == gone.size
}
