import json
import test_tabs { wait }
import ./hiker { come_back, far_off, postcard_of, saved_cards }
import ./land/district { District }
import ./rules/album { Album }
import ./rules/walk { trailhead }

with test_tabs

const theirs = postcard_of(far_off)
const hers = postcard_of(trailhead(District(1)))

test "the shutter waits for another tab's save that hasn't reached this one yet" {
  set_time_limit(5m)
  tab = come_back([])
  tab.store_file(last_turn, "their token")
  tab.click("Take postcard")
  wait(1s)
  expect saved_cards(tab) == []
  tab.store(:unsent, "album", json.encode(Album.best_of([theirs])))
  tab.store(:unsent, last_turn, "their token")
  expect saved_cards(tab) == [theirs, hers]
}

test "if that save never comes, only one postcard has to wait" {
  set_time_limit(5m)
  tab = come_back([])
  tab.store_file(last_turn, "their token")
  tab.click("Take postcard")
  wait(3s)
  expect saved_cards(tab) == [hers]
  for step in ["Next district", "Take postcard"] { tab.click(step) }
  expect saved_cards(tab) == [hers, postcard_of(trailhead(District(2)))]
}
