import test_tabs { css, wait }
import ./hiker { bearings, score, set_out }

with test_tabs

test "Help lists the keys, and they rest while it's open" {
  set_time_limit(5m)
  tab = set_out()
  start = bearings(tab)
  tab.press("?")
  expect tab.texts(css(".help h2")) == ["Help"] and tab.has_text(css(".help"), "Take a postcard")
  expect tab.has_text(css(".help"), "Open the guidebook")
  expect tab.has_text(css(".help"), "Save album") and tab.has_text(css(".help"), "Add from file")
  for key in ["w", "e", "p", "g", "escape"] { tab.press(key) }
  expect tab.count(css("dialog")) == 0 and bearings(tab) == start and tab.is_visible("Album 0")
}

test "a held key goes on aiming, but doesn't go on pressing the shutter or the hourglass" {
  set_time_limit(5m)
  tab = set_out()
  for key in ["e", "p", "t"] {
    tab.key_down(key)
    tab.key_repeat(key)
    tab.key_up(key)
  }

  expect bearings(tab).zoom == "1.4×" and tab.count(css(".toast")) == 1 and tab.is_visible("Today")
}

test "letting go of one walking key doesn't stop the other" {
  set_time_limit(5m)
  tab = set_out()
  start = bearings(tab).pace
  tab.key_down("w")
  tab.key_down("s")
  tab.key_up("w")
  wait(500ms)
  expect bearings(tab).pace < start - 2
}

test "D walks on, and A walks back" {
  set_time_limit(5m)
  tab = set_out()
  for (key, pace, marks) in [("d", 224, "77"), ("d", 226, "80"), ("a", 224, "77")] {
    tab.press(key)
    expect bearings(tab).pace == pace and score(tab) == marks
  }
}
