import test_tabs { BrowserTab, css, open_tab, wait }
import ./hiker { bearings, score, set_out }

with test_tabs

const old_man = "The Old Man of Beacon Crag"

fn open_album(tab: BrowserTab) -> List<Text> {
  tab.press("b")
  tab.texts(css(".postcard"))
}

test "pressing the shutter twice makes one postcard, which outlasts a reload" {
  set_time_limit(5m)
  tab = set_out()
  first = score(tab)
  tab.click("Take postcard")
  expect tab.is_visible("{old_man} is in your album.")
  tab.click("Take postcard")
  expect tab.is_visible("Your album keeps the {first} that it has of this view.")
  tab.reload()
  tab.click("Album 1")
  expect tab.texts(css(".postcard")) == ["{first} {old_man}"]
  (sky, rock) =
    (tab.color_at(css(".picture"), 150.0, 10.0), tab.color_at(css(".picture"), 150.0, 160.0))
  expect sky.b > sky.r and rock.r > rock.b
}

test "a better picture of a view replaces the postcard, and a worse one doesn't" {
  set_time_limit(5m)
  tab = set_out()
  first = score(tab)
  tab.press("p")
  for _ in 0..4 { tab.press("e") }
  better = score(tab)
  expect tab.is_visible("This beats your {first} of this view.")
  tab.press("p")
  for _ in 0..3 { tab.press("q") }
  expect tab.is_visible("Your album has this view, at {better}.")
  tab.press("p")
  expect open_album(tab) == ["{better} {old_man}"]
}

test "there's no postcard without a face" {
  set_time_limit(5m)
  tab = set_out()
  for _ in 0..12 { tab.press("up") }
  expect tab.is_disabled("Take postcard")
  tab.press("p")
  expect open_album(tab) == [] and tab.has_text(css(".album"), "No postcards yet.")
}

test "a postcard that's thrown away can be had back" {
  set_time_limit(5m)
  tab = set_out()
  tab.press("p")
  cards = open_album(tab)
  tab.click(css(".postcard"))
  tab.click("Throw away")
  expect tab.count(css(".postcard")) == 0
  tab.click("Undo")
  expect tab.texts(css(".postcard")) == cards
}

test "two tabs share one album" {
  set_time_limit(5m)
  (one, two) = (set_out(), set_out())
  for _ in 0..4 { two.press("e") }
  best = score(two)
  two.press("p")
  one.press("p")
  expect open_album(one) == ["{best} {old_man}"]
}

test "opening the album ends a walk, whose key is then let go unheard" {
  set_time_limit(5m)
  tab = set_out()
  tab.key_down("w")
  tab.click("Album 0")
  tab.key_up("w")
  tab.click("Close")
  rest = bearings(tab)
  wait(1s)
  expect bearings(tab) == rest
}

test "each district has a page, from which she can go back there" {
  set_time_limit(5m)
  tab = set_out()
  tab.press("p")
  tab.click("Next district")
  name = tab.texts(css(".readout h2"))[0]
  tab.press("p")
  expect open_album(tab) == ["68 {name}"]
  tab.click("Winder Fells")
  expect tab.texts(css(".postcard")) == ["71 {old_man}"]
  tab.click(css(".postcard"))
  tab.click("Stand here again")
  expect tab.texts(css(".map h2")) == ["Winder Fells"] and score(tab) == "71"
}
