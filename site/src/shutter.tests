// Taking a postcard: the forecast, which views share a place, and when she's asked first.
import test_tabs { BrowserTab, css, wait }
import ./hiker { come_back, curlew_faces, open_album, save_elsewhere, saved_cards, score, set_out }
import ./rules/samples {
  as_older, beside, curlew, far_off, old_man, postcard_of, squire_42, squire_53, viking_69,
  viking_75,
}

with test_tabs

const new_view = "A new view. Press the red shutter."

fn shown_forecast(tab: BrowserTab) -> Text { tab.texts(css(".standing"))[0] }

test "pressing the shutter twice makes one postcard, which outlasts a reload" {
  set_time_limit(5m)
  tab = set_out()
  first = score(tab)
  tab.click("Take postcard")
  expect tab.is_visible("{old_man} is in your album.")
  tab.click("Take postcard")
  expect tab.is_visible("Your album keeps the {first} that it has of this view.")
  tab.reload()
  tab.click("Album 1")
  expect tab.texts(css(".postcard")) == ["{first} {old_man}"]
  (sky, rock) =
    (tab.color_at(css(".picture"), 150.0, 10.0), tab.color_at(css(".picture"), 150.0, 160.0))
  expect sky.b > sky.r and rock.r > rock.b
}

test "a better picture of a view replaces the postcard, and a worse one doesn't" {
  set_time_limit(5m)
  tab = set_out()
  first = score(tab)
  tab.press("p")
  for _ in 0..4 { tab.press("e") }
  better = score(tab)
  expect tab.is_visible("This beats your {first} of this view.")
  tab.press("p")
  for _ in 0..3 { tab.press("q") }
  expect tab.is_visible("Your album has this view, at {better}.")
  tab.press("p")
  expect open_album(tab) == ["{better} {old_man}"]
}

test "there's no postcard without a face" {
  set_time_limit(5m)
  tab = set_out()
  for _ in 0..12 { tab.press("up") }
  expect tab.is_disabled("Take postcard")
  tab.press("p")
  expect open_album(tab) == [] and tab.has_text(css(".album"), "No postcards yet.")
}

test "a postcard taken in 10,000 years records that year, and gives way to a better one of today" {
  set_time_limit(5m)
  tab = come_back([], view: far_off)
  tab.click("Take postcard")
  expect saved_cards(tab).map(it => (it.shot, it.crag, it.score, it.is_revisited))
    == [(far_off, 10, 59, true)]
  tab.set_reduced_motion(true)
  tab.click("Today")
  wait(500ms)
  tab.click("Take postcard")
  expect tab.is_visible("This 74 takes the place of your 59.")
  expect saved_cards(tab) == [postcard_of(far_off.after(0))]
}

test "the shutter asks before it replaces two postcards, and then it does" {
  set_time_limit(5m)
  cards: List<Postcard> = [beside(-20, 50), beside(90, 40), beside(20, 70)]
  tab = come_back(cards)
  expect tab.texts(css(".standing"))
    == ["This would replace 2 postcards. The shutter will ask first."]
  tab.click("Take postcard")
  expect tab.is_visible("This 71 would take the place of {old_man} (50) and {old_man} (70).")
  expect saved_cards(tab) == cards and tab.count(css(".flash")) == 0
  tab.click("Replace")
  expect tab.is_visible("This 71 takes the place of your 50 and your 70.")
  expect saved_cards(tab) == [beside(90, 40), beside(0, 71)]
  expect tab.texts(css(".standing")) == ["Your album has this view, at 71."]
}

test "a view between two postcards replaces neither if it only ties with one" {
  set_time_limit(5m)
  cards: List<Postcard> = [beside(-20, 50), beside(20, 71)]
  tab = come_back(cards)
  expect tab.texts(css(".standing")) == ["Your album has this view, at 71."]
  tab.click("Take postcard")
  expect tab.is_visible("Your album keeps the 71 that it has of this view.")
  expect saved_cards(tab) == cards and tab.count(css(".flash")) == 0
}

test "close-ups of the Squire and the Viking each get a place, in either order, old or new" {
  set_time_limit(5m)
  (first, second) = each((squire_53, viking_75), (viking_75, squire_53))
  tab = come_back([each(postcard_of(first), as_older(postcard_of(first)))], view: second)
  expect shown_forecast(tab) == new_view
  tab.click("Take postcard")
  expect not tab.is_visible("Replace") and curlew_faces(tab) == ["The Squire, 53", "The Viking, 75"]
  tab.reload()
  expect tab.is_visible("Album 2")
}

test "an aim that differs by just over a quarter of the frame earns the Viking his own place" {
  set_time_limit(5m)
  tab = come_back([postcard_of(squire_42)], view: curlew(24_001, 40_000))
  expect shown_forecast(tab) == new_view
  tab.click("Take postcard")
  expect curlew_faces(tab) == ["The Squire, 42", "The Viking, 69"]
}

test "the shutter asks before a nudge replaces the Squire with the Viking" {
  set_time_limit(5m)
  tab = come_back([postcard_of(squire_42)], view: curlew(each(24_000, 17_000), 40_000))
  expect shown_forecast(tab)
    == "This would replace a face that looks another way. The shutter will ask first."
  tab.click("Take postcard")
  expect tab.is_visible("This 69 would take the place of The Squire of Curlew Pike (42).")
  tab.click("Dismiss")
  expect curlew_faces(tab) == ["The Squire, 42"]
  tab.click("Take postcard")
  wait(11s)
  expect not tab.is_visible("Replace") and curlew_faces(tab) == ["The Squire, 42"]
  tab.click("Take postcard")
  tab.click("Replace")
  expect curlew_faces(tab) == ["The Viking, 69"]
}

test "a view that would replace both faces names both" {
  set_time_limit(5m)
  tab = come_back([postcard_of(squire_42), postcard_of(viking_69)], view: curlew(23_000, 30_000))
  expect shown_forecast(tab) == "This would replace 2 postcards. The shutter will ask first."
  tab.click("Take postcard")
  named = "The Squire of Curlew Pike (42) and The Viking of Curlew Pike (69)"
  expect tab.is_visible("This 74 would take the place of {named}.")
  expect curlew_faces(tab) == ["The Squire, 42", "The Viking, 69"]
  tab.click("Replace")
  expect curlew_faces(tab) == ["The Viking, 74"]
}

test "a better Viking replaces the Viking at once, and the Squire stays" {
  set_time_limit(5m)
  tab = come_back([postcard_of(squire_42), postcard_of(viking_69)], view: viking_75)
  expect shown_forecast(tab) == "This beats your 69 of this view."
  tab.click("Take postcard")
  expect not tab.is_visible("Replace") and curlew_faces(tab) == ["The Squire, 42", "The Viking, 75"]
}

test "the Judge looks the same way as the Viking, so 10,000 years don't earn him a place" {
  set_time_limit(5m)
  tab = come_back([postcard_of(viking_75)], view: viking_75.after(10_000))
  expect tab.texts(css(".readout h2, .score strong")) == ["70", "The Judge of Curlew Pike"]
  expect shown_forecast(tab) == "Your album has this view, at 75."
  tab.click("Take postcard")
  expect curlew_faces(tab) == ["The Viking, 75"]
}

test "the shutter's Replace asks again if another tab has since put in a postcard that wasn't named" {
  set_time_limit(5m)
  cards: List<Postcard> = each([beside(-20, 50), beside(21, 70)], [beside(1, 70)])
  tab = come_back([beside(-20, 50), beside(20, 70)])
  tab.click("Take postcard")
  save_elsewhere(tab, cards, is_heard: each(true, false))
  tab.click("Replace")
  expect saved_cards(tab) == cards
  tab.click("Replace")
  expect saved_cards(tab) == [beside(0, 71)]
}

test "a shutter that promised a new view asks before it displaces another tab's postcards" {
  set_time_limit(5m)
  cards: List<Postcard> = [beside(-20, 50), beside(20, 70)]
  tab = set_out()
  save_elsewhere(tab, cards, is_heard: false)
  expect tab.texts(css(".standing")) == ["A new view. Press the red shutter."]
  tab.click("Take postcard")
  expect saved_cards(tab) == cards and tab.count(css(".flash")) == 0
  expect tab.is_visible("This 71 would take the place of {old_man} (50) and {old_man} (70).")
  tab.click("Replace")
  expect saved_cards(tab) == [beside(0, 71)]
}

test "a shutter that named one postcard asks before it displaces another with the same score" {
  set_time_limit(5m)
  tab = come_back([beside(-20, 50)])
  save_elsewhere(tab, [beside(20, 50)], is_heard: false)
  tab.click("Take postcard")
  expect saved_cards(tab) == [beside(20, 50)] and tab.is_visible("Replace")
}
