import test_tabs { BrowserTab, TabStorageArea, css, wait }
import ./hiker { album_text, come_back, saved_cards }
import ./rules/samples {
  as_older, curlew, first_postcard, first_view, old_man_86, postcard_of, squire_42, squire_53,
  viking_69, viking_75,
}

with test_tabs

const new_view = "A new view. Press the red shutter."

// Opens the page at a view, with postcards of some others. Earlier versions saved no gaze.
fn standing_at(view: Framing, taken: [Framing], is_old: Bool = false) -> BrowserTab {
  cards = taken.map(it => postcard_of(it))
  come_back(if is_old { cards.map(it => as_older(it)) } else { cards }, view: view)
}

fn shown_forecast(tab: BrowserTab) -> Text { tab.texts(css(".standing"))[0] }

fn album(tab: BrowserTab) -> List<Text> {
  saved_cards(tab).map(it => "{it.name.replace(" of Curlew Pike", "")}, {it.score}").sorted()
}

test "close-ups of the Squire and the Viking each get a place, in either order, old or new" {
  set_time_limit(5m)
  (first, second) = each((squire_53, viking_75), (viking_75, squire_53))
  tab = standing_at(second, [first], is_old: each(false, true))
  expect shown_forecast(tab) == new_view
  tab.click("Take postcard")
  expect not tab.is_visible("Replace") and album(tab) == ["The Squire, 53", "The Viking, 75"]
  tab.reload()
  expect tab.is_visible("Album 2")
}

test "an aim that differs by just over a quarter of the frame earns the Viking his own place" {
  set_time_limit(5m)
  tab = standing_at(curlew(24_001, 40_000), [squire_42])
  expect shown_forecast(tab) == new_view
  tab.click("Take postcard")
  expect album(tab) == ["The Squire, 42", "The Viking, 69"]
}

test "the shutter asks before a nudge replaces the Squire with the Viking" {
  set_time_limit(5m)
  tab = standing_at(curlew(each(24_000, 17_000), 40_000), [squire_42])
  expect shown_forecast(tab)
    == "This would replace a face that looks another way. The shutter will ask first."
  tab.click("Take postcard")
  expect tab.is_visible("This 69 would take the place of The Squire of Curlew Pike (42).")
  tab.click("Dismiss")
  expect album(tab) == ["The Squire, 42"]
  tab.click("Take postcard")
  wait(11s)
  expect not tab.is_visible("Replace") and album(tab) == ["The Squire, 42"]
  tab.click("Take postcard")
  tab.click("Replace")
  expect album(tab) == ["The Viking, 69"]
}

test "a view that would replace both faces names both" {
  set_time_limit(5m)
  tab = standing_at(curlew(23_000, 30_000), [squire_42, viking_69])
  expect shown_forecast(tab) == "This would replace 2 postcards. The shutter will ask first."
  tab.click("Take postcard")
  named = "The Squire of Curlew Pike (42) and The Viking of Curlew Pike (69)"
  expect tab.is_visible("This 74 would take the place of {named}.")
  expect album(tab) == ["The Squire, 42", "The Viking, 69"]
  tab.click("Replace")
  expect album(tab) == ["The Viking, 74"]
}

test "a better Viking replaces the Viking at once, and the Squire stays" {
  set_time_limit(5m)
  tab = standing_at(viking_75, [squire_42, viking_69])
  expect shown_forecast(tab) == "This beats your 69 of this view."
  tab.click("Take postcard")
  expect not tab.is_visible("Replace") and album(tab) == ["The Squire, 42", "The Viking, 75"]
}

test "the Judge looks the same way as the Viking, so 10,000 years don't earn him a place" {
  set_time_limit(5m)
  tab = standing_at(viking_75.after(10_000), [viking_75])
  expect tab.texts(css(".readout h2, .score strong")) == ["70", "The Judge of Curlew Pike"]
  expect shown_forecast(tab) == "Your album has this view, at 75."
  tab.click("Take postcard")
  expect album(tab) == ["The Viking, 75"]
}

test "a postcard from an earlier version is replaced like a new one" {
  set_time_limit(5m)
  (old_view, asks) = each((viking_69, false), (squire_42, true))
  tab = standing_at(curlew(23_000, 30_000), [old_view], is_old: true)
  tab.click("Take postcard")
  expect tab.is_visible("Replace") == asks
  expect album(tab) == [if asks { "The Squire, 42" } else { "The Viking, 74" }]
}

test "Undo puts an earlier version's Viking back beside the Squire, from another district" {
  set_time_limit(5m)
  tab = standing_at(squire_53, [viking_75], is_old: true)
  for step in [
    "Album 1", css(".postcard"), "Throw away", "Close", "Take postcard", "Next district",
  ] {
    tab.click(step)
  }

  tab.click("Undo")
  expect album(tab) == ["The Squire, 53", "The Viking, 75"]
}

const one_left_out = "Your saved album is damaged, and 1 postcard was left out."

fn older_album_text(shots: [Framing]) -> Text {
  album_text(shots.map(it => as_older(postcard_of(it))))
}

// Postcards of three crags, with the second one's 42 changed to 160.
fn damaged() -> Text {
  older_album_text([first_view(2), squire_42, first_view(1)]).replace(":42,", ":160,")
}

fn open_with(text: Str, view: Framing, area: TabStorageArea = :unsent) -> BrowserTab {
  tab = come_back([], view: view)
  tab.store(:unsent, "album", none)
  tab.store(area, "album", text, is_heard: false)
  tab.reload()
  tab
}

test "one bad postcard doesn't cost her the rest, and she's told until she changes the album" {
  set_time_limit(5m)
  (area, key) = each((TabStorageArea.unsent, "album.unread"), (TabStorageArea.local, "album"))
  tab = open_with(damaged(), first_view(3), area: area)
  expect tab.is_visible("Album 2") and tab.is_visible(one_left_out)
  tab.reload()
  wait(1m)
  expect tab.is_visible(one_left_out)
  tab.click("Take postcard")
  expect not tab.is_visible(one_left_out)
  tab.reload()
  expect tab.is_visible("Album 3") and tab.count(css(".toast")) == 0
  expect saved_cards(tab).map(it => it.shot) == [first_view(1), first_view(2), first_view(3)]
  for step in ["Album 3", css(".postcard"), "Throw away"] { tab.click(step) }
  expect tab.stored(area, key) == damaged()
}

test "a saved album that holds one view twice opens with the better" {
  set_time_limit(5m)
  tab = open_with(older_album_text([first_view(1), old_man_86]), first_view(1))
  expect tab.is_visible(one_left_out)
  tab.click("Album 1")
  expect tab.texts(css(".postcard")) == ["86 The Old Man of Beacon Crag"]
}

test "a shutter that changes nothing leaves a damaged album, and the news of it, as they are" {
  set_time_limit(5m)
  tab = open_with(damaged(), first_view(1))
  tab.click("Take postcard")
  expect tab.is_visible("Your album keeps the 71 that it has of this view.")
  expect tab.is_visible(one_left_out) and tab.stored(:unsent, "album") == damaged()
}

test "an album that's damaged behind this tab's back is salvaged before it's changed" {
  set_time_limit(5m)
  tab = come_back([first_postcard(1)], view: first_view(3))
  if each(true, false) { tab.store(:unsent, "album", none) }
  is_heard = each(true, false)
  tab.store(:unsent, "album", damaged(), is_heard: is_heard)
  expect tab.is_visible(one_left_out) == is_heard and tab.count(css(".toast")) <= 1
  tab.click("Take postcard")
  expect saved_cards(tab).size == 3 and tab.stored(:unsent, "album.unread") == damaged()
}

test "a damaged album's text and its postcards outlast a spell of full storage" {
  set_time_limit(5m)
  tab = open_with(damaged(), first_view(3))
  tab.set_storage_full(true)
  tab.click("Take postcard")
  tab.click("Take postcard")
  expect tab.is_visible("Album 3") and not tab.is_visible(one_left_out)
  tab.set_storage_full(false)
  wait(5s)
  expect saved_cards(tab).size == 3 and tab.stored(:unsent, "album.unread") == damaged()
}
