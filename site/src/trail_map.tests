import test_tabs { css, wait }
import ./hiker { bearings, come_back, far_off, postcard_of, resting_view, score, set_out }
import ./land/district { District }
import ./rules/walk { trailhead }

with test_tabs

test "choosing a crag walks to it, and the map shows her looking its way" {
  set_time_limit(5m)
  crag = District(1).crags[4]
  tab = set_out()
  tab.click("Walk to {crag.name}")
  wait(2s)
  expect bearings(tab).pace == crag.lookout and tab.has_text(css(".readout h2"), crag.name)
  (hiker, mark) = (tab.bounding_box(css(".hiker")), tab.bounding_box("Walk to {crag.name}"))
  east = mark.x + mark.width / 2.0 - hiker.x - hiker.width / 2.0
  north = hiker.y + hiker.height / 2.0 - mark.y - mark.height / 2.0
  expect east.atan2(north).to_degrees().floor_mod(360.0).is_near(F64(bearings(tab).pan), 3.0)
}

test "each district counts its own postcards" {
  set_time_limit(5m)
  tab = set_out()
  expect tab.is_disabled("Previous district")
  tab.press("p")
  expect tab.has_text(css(".map"), "Postcards of 1 of 12 crags.")
  expect tab.name_of(css(".collected")) == "Walk to Beacon Crag"
  tab.click("Next district")
  expect tab.texts(css(".map h2")) == ["Mickle Moor"] and tab.count(css(".collected")) == 0
  tab.click("Previous district")
  expect tab.texts(css(".map h2")) == ["Winder Fells"] and tab.count(css(".collected")) == 1
}

test "leaving for another district ends a walk to a crag" {
  set_time_limit(5m)
  tab = set_out()
  tab.click("Walk to {District(1).crags[4].name}")
  tab.click("Next district")
  wait(2s)
  expect tab.texts(css(".map h2")) == ["Mickle Moor"]
    and bearings(tab).pace == District(2).trailhead
}

test "a reload finds her where she last stood still" {
  set_time_limit(5m)
  tab = set_out()
  for key in ["e", "e", "w"] { tab.press(key) }
  wait(1s)
  (spot, before) = (bearings(tab), score(tab))
  tab.reload()
  expect bearings(tab) == spot and score(tab) == before
}

test "the map marks the crag that a postcard is of, and the next district is in the same year" {
  set_time_limit(5m)
  tab = come_back([postcard_of(far_off)], view: far_off)
  expect tab.name_of(css(".collected")) == "Walk to Rowan Pike"
  tab.click("Next district")
  expect tab.texts(css(".year")) == ["10,000 years later"]
  expect resting_view(tab) == trailhead(District(3)).after(10_000)
}
