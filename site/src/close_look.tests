import test_tabs { becomes_true, css, role, wait }
import ./hiker { bearings, finder, score, set_out }
import ./land/district { District }
import ./rules/walk { trailhead }

with test_tabs

test "she returns to a postcard's very framing, and the album then shows both ages" {
  set_time_limit(5m)
  district = District(1)
  young = sight(district, trailhead(district))
  aged = sight(district, trailhead(district).after(10_000))
  expect young?.score() != aged?.score()
  tab = set_out()
  (spot, first) = (bearings(tab), score(tab))
  for key in ["p", "w", "left", "b"] { tab.press(key) }
  tab.click(css(".postcard"))
  expect tab.texts(css("figcaption")) == ["Today: {first} of 100"]
  tab.click("Return in 10,000 years")
  wait(4s)
  expect bearings(tab) == spot and tab.texts(css(".year")) == ["10,000 years later"]
  expect tab.texts(css(".history"))
    == ["{fate(young, aged).news} The dotted line once scored {first}."]

  tab.press("b")
  tab.click(css(".postcard"))
  later = if aged is some(face) { "{face.score()} of 100" } else { "no face" }
  expect tab.texts(css("figcaption")) == ["Today: {first} of 100", "In 10,000 years: {later}"]
  expect tab.color_at(role(:img, "The view today"), 5.0, 5.0)
    != tab.color_at(role(:img, "The view in 10,000 years"), 5.0, 5.0)
  tab.click("Stand here again")
  expect score(tab) == first and tab.count(css(".year")) == 0
}

test "the years can be turned back halfway, and no postcard is taken while they pass" {
  set_time_limit(5m)
  tab = set_out()
  first = score(tab)
  tab.click("10,000 years")
  wait(500ms)
  expect tab.count(css(".year")) == 1 and tab.is_disabled("Take postcard")
  tab.press("p")
  tab.click("Today")
  wait(1s)
  expect score(tab) == first and tab.count(css(".year")) == 0 and tab.is_visible("Album 0")
}

test "aiming the camera doesn't hold up the years" {
  set_time_limit(5m)
  tab = set_out()
  tab.press("t")
  tab.click(finder)
  wait(3300ms)
  expect tab.texts(css(".year")) == ["10,000 years later"] and bearings(tab).zoom != "1.0×"
}

test "a postcard is saved as a picture, under its name" {
  set_time_limit(5m)
  tab = set_out()
  for key in ["p", "b"] { tab.press(key) }
  tab.click(css(".postcard"))
  tab.click("Save picture")
  expect becomes_true(10s, () => tab.downloads().size == 1)
  file = tab.downloads()[0]
  expect file.name == "The Old Man of Beacon Crag.png" and file.body[1..4] == "PNG"
  expect file.body.be32(16) == 1536 and file.body.be32(20) == 1320
}
