import test_tabs { wait }
import ./hiker { come_back, save_elsewhere, saved_cards }
import ./rules/samples { far_off, first_postcard, postcard_of }

with test_tabs

test "the shutter waits for another tab's save that hasn't reached this one yet" {
  set_time_limit(5m)
  tab = come_back([])
  tab.store_file(last_turn, "their token")
  tab.click("Take postcard")
  wait(1s)
  expect saved_cards(tab) == []
  save_elsewhere(tab, [postcard_of(far_off)])
  tab.store(:unsent, last_turn, "their token")
  expect saved_cards(tab) == [postcard_of(far_off), first_postcard(1)]
}

test "if that save never comes, only one postcard has to wait" {
  set_time_limit(5m)
  tab = come_back([])
  tab.store_file(last_turn, "their token")
  tab.click("Take postcard")
  wait(3s)
  expect saved_cards(tab) == [first_postcard(1)]
  for step in ["Next district", "Take postcard"] { tab.click(step) }
  expect saved_cards(tab) == [first_postcard(1), first_postcard(2)]
}
