import test_tabs { BrowserTab, css, wait }
import ./hiker { come_back, follow, resting_view, set_out }
import ./rules/framing { Framing }
import ./rules/samples { far_off, first_view, postcard_of }

with test_tabs

const to_hob_edge = "Walk on 738 paces · Hob Edge, par 93"

fn line(tab: BrowserTab) -> List<Text> { tab.texts(css(".directions p")) }

fn is_following(tab: BrowserTab) -> Bool {
  expect tab.count(css(".directions")) == tab.count(css(".spot"))
  tab.count(css(".directions")) == 1
}

test "she follows one entry at a time, without moving, through a reload, until she stops" {
  set_time_limit(5m)
  tab = come_back([])
  follow(tab, "Ling Edge")
  expect line(tab) == ["Walk back 342 paces · Ling Edge, par 77"] and tab.count(css("dialog")) == 0
  follow(tab, "Hob Edge")
  expect line(tab) == [to_hob_edge] and resting_view(tab) == first_view(1)
  tab.reload()
  expect line(tab) == [to_hob_edge] and is_following(tab)
  tab.press("w")
  expect line(tab) == ["Walk on 736 paces · Hob Edge, par 93"]
  if each(true, false) {
    tab.click("Stop following")
  } else {
    tab.press("g")
    tab.press_in("Stop following Hob Edge", "enter")
    expect tab.is_focused("Follow Hob Edge")
  }

  expect not is_following(tab)
  tab.reload()
  expect not is_following(tab)
}

test "the spot on the map is where Show me puts her, and the line knows what year it is" {
  set_time_limit(5m)
  tab = set_out()
  tab.set_reduced_motion(true)
  follow(tab, "Hob Edge")
  place = ["cx", "cy"].map(it => tab.attribute(css(".spot"), it))
  expect ["cx", "cy"].map(it => tab.attribute(css(".hiker"), it)) != place
  tab.press("t")
  wait(500ms)
  expect line(tab) == ["{to_hob_edge} · The guidebook describes today"]
  tab.press("g")
  tab.click("Show me Hob Edge")
  expect line(tab) == ["This is the place · Hob Edge, par 93"]
  expect ["cx", "cy"].map(it => tab.attribute(css(".hiker"), it)) == place
}

test "leaving the district by any means ends the directions for good" {
  set_time_limit(5m)
  near = Framing { district: 1, years: 0, pace: 960, pan: 46_300, tilt: 4000, field: 60_000 }
  tab = come_back([postcard_of(far_off.after(0))], view: near)
  follow(tab, "Hob Edge")
  expect line(tab) == ["Turn right · Hob Edge, par 93"]
  tab.press("right")
  expect line(tab) == ["This is the place · Hob Edge, par 93"]
  steps: List<Text> = match each(0..4) {
    0 => ["Next district"]
    1 => ["Album 1", css(".postcard"), "Stand here again"]
    2 => ["Guidebook", "Contents", "Mickle Moor 0 of 9 matched", "Close"]
    else => ["Album 1", css(".postcard"), "Return in 10,000 years"]
  }

  for step in steps { tab.click(step) }
  expect tab.texts(css(".map h2")) == ["Mickle Moor"] and not is_following(tab)
  tab.click("Previous district")
  expect not is_following(tab)
  wait(1s)
  tab.reload()
  expect tab.texts(css(".map h2")) == ["Winder Fells"] and not is_following(tab)
}

test "following outlasts a reload that comes as soon as she has arrived" {
  set_time_limit(5m)
  tab = set_out()
  tab.click("Next district")
  follow(tab, "Rowan Pike")
  before = line(tab)
  tab.reload()
  expect is_following(tab) and line(tab) == before
}

test "a tab that's elsewhere leaves her directions alone, until a reload takes her there" {
  set_time_limit(5m)
  (one, two) = (set_out(), set_out())
  two.click("Next district")
  follow(one, "Hob Edge")
  two.click("Next district")
  wait(1s)
  expect line(one) == [to_hob_edge] and not is_following(two)
  two.close()
  one.reload()
  for _ in 0..2 { one.click("Previous district") }
  expect one.texts(css(".map h2")) == ["Winder Fells"] and not is_following(one)
}
