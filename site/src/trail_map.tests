import test_tabs { css, wait }
import ./hiker { bearings, come_back, resting_view, set_out, state_on_map, tally }
import ./land/district { District }
import ./rules/postcard { Postcard }
import ./rules/samples { authors_view, far_off, first_view, postcard_of }

with test_tabs

test "choosing a crag walks to it, and the map shows her looking its way" {
  set_time_limit(5m)
  crag = District(1).crags[4]
  tab = set_out()
  tab.click("Walk to {crag.name}")
  wait(2s)
  expect bearings(tab).pace == crag.lookout and tab.has_text(css(".readout h2"), crag.name)
  (hiker, mark) = (tab.bounding_box(css(".hiker")), tab.bounding_box("Walk to {crag.name}"))
  east = mark.x + mark.width / 2.0 - hiker.x - hiker.width / 2.0
  north = hiker.y + hiker.height / 2.0 - mark.y - mark.height / 2.0
  expect east.atan2(north).to_degrees().floor_mod(360.0).is_near(F64(bearings(tab).pan), 3.0)
}

test "the map starts with none matched, and tells the unlisted crags from the open ones" {
  set_time_limit(5m)
  tab = set_out()
  expect tally(tab) == "0 of 9 matched"
  for crag in District(1).crags {
    is_unlisted = crag.name is "Kestrel Pike" | "Rowan Pike" | "Raven Crag"
    expect state_on_map(tab, crag.name) == (if is_unlisted { "Unlisted" } else { "Open" })
  }
}

test "each district counts its own matches" {
  set_time_limit(5m)
  tab = come_back([], view: authors_view(1, "Beacon Crag"))
  expect tab.is_disabled("Previous district")
  tab.press("p")
  expect tally(tab) == "1 of 9 matched"
  expect tab.name_of(css(".crag:has(.matched)")) == "Walk to Beacon Crag"
  tab.click("Next district")
  expect tab.texts(css(".map h2")) == ["Mickle Moor"] and tab.count(css(".crag .matched")) == 0
  expect tally(tab) == "0 of 9 matched"
  tab.click("Previous district")
  expect tab.texts(css(".map h2")) == ["Winder Fells"] and tab.count(css(".crag .matched")) == 1
}

test "each state of a crag has a shape of its own" {
  set_time_limit(5m)
  (hob, fox) = (postcard_of(authors_view(1, "Hob Edge")), postcard_of(authors_view(1, "Fox Scar")))
  tab = come_back([hob, Postcard { ..fox, score: 79 }])
  crags = ["Raven Crag", "Beacon Crag", "Hob Edge", "Fox Scar"]
  expect crags.map(it => state_on_map(tab, it)) == ["Unlisted", "Open", "Matched", "Bettered"]
  shapes =
    crags.map(it => tab.attribute(css("[aria-label='Walk to {it}'] path:first-of-type"), "d"))
  expect Set.of(shapes).size == 4 and tally(tab) == "2 of 9 matched"
}

test "leaving for another district ends a walk to a crag" {
  set_time_limit(5m)
  tab = set_out()
  tab.click("Walk to {District(1).crags[4].name}")
  tab.click("Next district")
  wait(2s)
  expect tab.texts(css(".map h2")) == ["Mickle Moor"]
    and bearings(tab).pace == District(2).trailhead
}

test "the map marks the crag that a postcard matches, and the next district is in the same year" {
  set_time_limit(5m)
  tab = come_back([Postcard { ..postcard_of(far_off), score: 75 }], view: far_off)
  expect tab.name_of(css(".crag:has(.matched)")) == "Walk to Rowan Pike"
  tab.click("Next district")
  expect tab.texts(css(".year")) == ["10,000 years later"]
  expect resting_view(tab) == first_view(3).after(10_000)
}
