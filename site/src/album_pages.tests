// The album's pages, and choosing a postcard from them.
import test_tabs { css }
import ./hiker { come_back, open_album, resting_view, saved_cards, score, set_out }
import ./rules/samples { beside, far_off, old_man, old_man_86, old_man_88, postcard_of }

with test_tabs

test "each district has a page, from which she can go back there" {
  set_time_limit(5m)
  tab = set_out()
  tab.press("p")
  tab.click("Next district")
  name = tab.texts(css(".readout h2"))[0]
  tab.press("p")
  expect open_album(tab) == ["68 {name}"]
  tab.click("Winder Fells")
  expect tab.texts(css(".postcard")) == ["71 {old_man}"]
  tab.click(css(".postcard"))
  tab.click("Stand here again")
  expect tab.texts(css(".map h2")) == ["Winder Fells"] and score(tab) == "71"
}

test "a page lists its postcards best first, and each button acts on the one that's open" {
  set_time_limit(5m)
  (least, chosen, best) = (beside(-40, 40), beside(40, 60), beside(0, 71))
  tab = come_back([least, best, chosen, postcard_of(far_off)])
  expect open_album(tab) == ["71 {old_man}", "60 {old_man}", "40 {old_man}"]
  tab.click("{old_man}, 60")
  tab.click("Stand here again")
  expect resting_view(tab) == chosen.shot
  tab.press("b")
  tab.click("{old_man}, 60")
  tab.click("Throw away")
  expect saved_cards(tab) == [least, best, postcard_of(far_off)]
}

test "an open postcard gives way to the album's pages when another tab replaces it" {
  set_time_limit(5m)
  a = come_back([postcard_of(old_man_86)], view: old_man_88)
  b = set_out()
  for step in ["Album 1", css(".postcard")] { a.click(step) }
  expect a.texts(css(".album h2")) == [old_man]
  b.click("Take postcard")
  expect b.is_visible("This 88 takes the place of your 86.")
  expect a.texts(css(".album h2")) == ["Your album"]
  expect a.texts(css(".postcard")) == ["88 {old_man}"]
}
