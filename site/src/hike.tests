// Walking, resting, and the passing of the years.
import test_tabs { css, wait }
import ./hiker { bearings, finder, score, set_out }

with test_tabs

test "she walks while a key is held, and stops when it's let go" {
  set_time_limit(5m)
  tab = set_out()
  start = bearings(tab).pace
  tab.key_down("w")
  wait(1s)
  tab.key_up("w")
  rest = bearings(tab).pace
  expect 20 < rest - start < 40
  wait(1s)
  tab.press("s")
  expect bearings(tab).pace == rest - 2
}

test "a walk ends if the pointer is let go off its button, or a touch is interrupted" {
  set_time_limit(5m)
  tab = set_out()
  start = bearings(tab).pace
  if each(true, false) {
    tab.hover("Walk on")
    tab.pointer_down()
    wait(500ms)
    tab.point_at(finder, 640.0, 200.0)
    tab.pointer_up()
  } else {
    tab.finger_down("Walk on", 20.0, 20.0)
    wait(500ms)
    tab.cancel_touch()
  }

  rest = bearings(tab)
  wait(1s)
  expect rest.pace > start + 2 and bearings(tab) == rest
}

test "a walk button can be pressed from the keyboard" {
  set_time_limit(5m)
  tab = set_out()
  start = bearings(tab).pace
  tab.press_in("Walk on", "enter")
  wait(1s)
  expect bearings(tab).pace == start + 10
}

test "opening the album ends a walk, whose key is then let go unheard" {
  set_time_limit(5m)
  tab = set_out()
  tab.key_down("w")
  tab.click("Album 0")
  tab.key_up("w")
  tab.click("Close")
  rest = bearings(tab)
  wait(1s)
  expect bearings(tab) == rest
}

test "a reload finds her where she last stood still" {
  set_time_limit(5m)
  tab = set_out()
  for key in ["e", "e", "w"] { tab.press(key) }
  wait(1s)
  (spot, before) = (bearings(tab), score(tab))
  tab.reload()
  expect bearings(tab) == spot and score(tab) == before
}

test "the years can be turned back halfway, and no postcard is taken while they pass" {
  set_time_limit(5m)
  tab = set_out()
  first = score(tab)
  tab.click("10,000 years")
  wait(500ms)
  expect tab.count(css(".year")) == 1 and tab.is_disabled("Take postcard")
  tab.press("p")
  tab.click("Today")
  wait(1s)
  expect score(tab) == first and tab.count(css(".year")) == 0 and tab.is_visible("Album 0")
}

test "aiming the camera doesn't hold up the years" {
  set_time_limit(5m)
  tab = set_out()
  tab.press("t")
  tab.click(finder)
  wait(3300ms)
  expect tab.texts(css(".year")) == ["10,000 years later"] and bearings(tab).zoom != "1.0×"
}
