import test_tabs { css, wait }
import vectors { vec2 }
import ./hiker { Bearings, bearings, come_back, finder, painted, pixel_at, score, set_out }
import ./rules/lens { Point }
import ./rules/samples { authors_view, postcard_of }

with test_tabs

test "the page paints sky, rock and grass, and paints again when the camera turns" {
  set_time_limit(5m)
  tab = set_out()
  canvas = css("#landscape")
  (sky, grass) = (tab.color_at(canvas, 640.0, 5.0), tab.color_at(canvas, 640.0, 640.0))
  rock = painted(tab, Point.zero())
  expect sky.b > sky.r and grass.g > grass.b and rock.r > rock.g
  for _ in 0..12 { tab.press("up") }
  overhead = painted(tab, Point.zero())
  expect overhead.b > overhead.r
}

test "dragging a quarter of the frame turns by a quarter of sixty degrees" {
  set_time_limit(5m)
  tab = set_out()
  start = bearings(tab)
  (from, to) = (pixel_at(vec2(0.0, -0.125)), pixel_at(vec2(-0.25, 0.125)))
  tab.point_at(finder, from.x, from.y)
  tab.pointer_down()
  tab.point_at(finder, to.x, to.y)
  tab.pointer_up()
  tab.point_at(finder, 700.0, 200.0)
  wait(1s)
  expect bearings(tab) == Bearings { ..start, pan: (start.pan + 15) % 360, tilt: start.tilt + 15 }
}

test "the buttons, the keys, the wheel and a pinch all zoom" {
  set_time_limit(5m)
  tab = set_out()
  expect tab.is_disabled("Zoom out")
  tab.click("Zoom in")
  tab.press("e")
  expect bearings(tab).zoom == "1.4×"
  tab.press("q")
  expect bearings(tab).zoom == "1.2×"
  tab.scroll_by(finder, 0.0, 500.0)
  expect bearings(tab).zoom == "1.0×"
  tab.finger_down(finder, 600.0, 400.0)
  tab.finger_down(finder, 700.0, 400.0, finger: 2)
  tab.finger_move(finder, 800.0, 400.0, finger: 2)
  expect bearings(tab).zoom == "2.0×"
}

test "a click on a crag zooms in on it, unless a key takes over" {
  set_time_limit(5m)
  tab = set_out()
  tab.click(finder)
  tab.press("left")
  wait(1s)
  expect bearings(tab).zoom == "1.0×"
  tab.click(finder)
  wait(1s)
  expect bearings(tab).zoom > "1.5×"
}

test "she walks while a key is held, and stops when it's let go" {
  set_time_limit(5m)
  tab = set_out()
  start = bearings(tab).pace
  tab.key_down("w")
  wait(1s)
  tab.key_up("w")
  rest = bearings(tab).pace
  expect 20 < rest - start < 40
  wait(1s)
  tab.press("s")
  expect bearings(tab).pace == rest - 2
}

test "a walk ends if the pointer is let go off its button, or a touch is interrupted" {
  set_time_limit(5m)
  tab = set_out()
  start = bearings(tab).pace
  if each(true, false) {
    tab.hover("Walk on")
    tab.pointer_down()
    wait(500ms)
    tab.point_at(finder, 640.0, 200.0)
    tab.pointer_up()
  } else {
    tab.finger_down("Walk on", 20.0, 20.0)
    wait(500ms)
    tab.cancel_touch()
  }

  rest = bearings(tab)
  wait(1s)
  expect rest.pace > start + 2 and bearings(tab) == rest
}

test "a walk button can be pressed from the keyboard" {
  set_time_limit(5m)
  tab = set_out()
  start = bearings(tab).pace
  tab.press_in("Walk on", "enter")
  wait(1s)
  expect bearings(tab).pace == start + 10
}

test "nothing covers the frame or spills off the side, from a phone to a wide screen" {
  set_time_limit(5m)
  tab = set_out()
  for (width, height) in [(340, 640), (800, 400), (990, 1100), (1280, 600), (1920, 1080)] {
    tab.resize(width, height)
    wait(200ms)
    frame = tab.bounding_box(css(".frame"))
    expect not tab.overflows_horizontally(css("html"))
    for panel in [".map", ".readout", ".controls"] {
      expect not frame.overlaps(tab.bounding_box(css(panel)))
    }
  }
}

test "the frame, the score and the seven buttons show together, on a small laptop or a phone" {
  set_time_limit(5m)
  witch = authors_view(1, "Hob Edge")
  (years, marks) = each((0, "93"), (10_000, "78"))
  tab = come_back([postcard_of(witch)], view: witch.after(years))
  var panels: List<Text> = [".map", ".masthead button"]
  if each(false, true) {
    for step in ["Guidebook", "Follow Ling Edge"] { tab.click(step) }
    panels.push(".directions")
  }

  for (width, height) in [(990, 600), (1024, 640), (844, 390), (667, 375), (360, 640)] {
    tab.resize(width, height)
    wait(200ms)
    expect score(tab) == marks and tab.count(css(".controls button")) == 7
    for (part, neighbors) in [
      (".frame", ".readout, .controls"),
      (".score", ".controls"),
      (".controls button", ".readout"),
    ] {
      others = tab.bounding_boxes(css("{neighbors}, {panels.join(", ")}"))
      for box in tab.bounding_boxes(css(part)) {
        expect box.x >= 0.0 and box.x + box.width <= F64(width)
        expect box.y >= 0.0 and box.y + box.height <= F64(height)
        expect not others.any(it => it.overlaps(box))
      }
    }
  }
}

test "random use doesn't break the page" {
  set_time_limit(10m)
  tab = set_out()
  tab.set_frame_rate(2)
  tab.run_random_steps(40)
}
