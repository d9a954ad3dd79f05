// Tabs share one album. turns.tests has their waiting for each other.
import test_tabs
import ./hiker { open_album, save_elsewhere, saved_cards, score, set_out }
import ./rules/samples { beside, old_man }

with test_tabs

test "two tabs share one album" {
  set_time_limit(5m)
  (one, two) = (set_out(), set_out())
  for _ in 0..4 { two.press("e") }
  best = score(two)
  two.press("p")
  one.press("p")
  expect open_album(one) == ["{best} {old_man}"]
}

test "a tab that missed another's postcard doesn't lose it, or save a worse one beside it" {
  set_time_limit(5m)
  cards: List<Postcard> = [beside(10, 90), beside(90, 40)]
  tab = set_out()
  save_elsewhere(tab, cards, is_heard: false)
  tab.click("Take postcard")
  expect tab.is_visible("Your album keeps the 90 that it has of this view.")
  expect saved_cards(tab) == cards
}
