// Throwing a postcard away, and having it back.
import test_tabs { css, wait }
import ./hiker { come_back, open_album, saved_cards, set_out }
import ./rules/samples { beside, old_man }

with test_tabs

test "a postcard that's thrown away can be had back" {
  set_time_limit(5m)
  tab = set_out()
  tab.press("p")
  cards = open_album(tab)
  tab.click(css(".postcard"))
  tab.click("Throw away")
  expect tab.count(css(".postcard")) == 0
  tab.click("Undo")
  expect tab.texts(css(".postcard")) == cards
}

test "a view is new once the postcard of it is thrown away, and Undo doesn't displace a better one" {
  set_time_limit(5m)
  tab = come_back([beside(10, 50)])
  expect tab.texts(css(".standing")) == ["This beats your 50 of this view."]
  tab.press("b")
  tab.click(css(".postcard"))
  tab.click("Throw away")
  tab.click("Close")
  expect tab.texts(css(".standing")) == ["A new view. Press the red shutter."]
  tab.click("Take postcard")
  expect tab.count(css(".flash")) == 1
  tab.click("Undo")
  expect tab.is_visible("The album now has one that's as good.")
  expect saved_cards(tab) == [beside(0, 71)]
}

test "Undo asks before it displaces a postcard that she has taken since" {
  set_time_limit(5m)
  tab = come_back([beside(10, 90)])
  tab.press("b")
  tab.click(css(".postcard"))
  tab.click("Throw away")
  tab.click("Close")
  tab.click("Take postcard")
  tab.click("Undo")
  expect saved_cards(tab) == [beside(0, 71)]
  expect tab.is_visible("This 90 would take the place of {old_man} (71).")
  if each(true, false) {
    tab.click("Replace")
    expect saved_cards(tab) == [beside(10, 90)]
  } else {
    // A toast stays for as long as the pointer is on it.
    tab.hover("Walk on")
    wait(11s)
    expect tab.count(css(".toast")) == 0 and saved_cards(tab) == [beside(0, 71)]
  }
}
