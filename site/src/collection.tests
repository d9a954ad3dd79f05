import test_tabs { BrowserTab, TabStorageArea, css, wait }
import ./hiker { album_text, come_back, curlew_faces, saved_cards }
import ./rules/samples {
  as_older, curlew, first_postcard, first_view, old_man_86, postcard_of, squire_42, squire_53,
  viking_69, viking_75,
}

with test_tabs

test "a postcard from an earlier version is replaced like a new one" {
  set_time_limit(5m)
  (old_view, asks) = each((viking_69, false), (squire_42, true))
  tab = come_back([as_older(postcard_of(old_view))], view: curlew(23_000, 30_000))
  tab.click("Take postcard")
  expect tab.is_visible("Replace") == asks
  expect curlew_faces(tab) == [if asks { "The Squire, 42" } else { "The Viking, 74" }]
}

test "Undo puts an earlier version's Viking back beside the Squire, from another district" {
  set_time_limit(5m)
  tab = come_back([as_older(postcard_of(viking_75))], view: squire_53)
  for step in [
    "Album 1", css(".postcard"), "Throw away", "Close", "Take postcard", "Next district",
  ] {
    tab.click(step)
  }

  tab.click("Undo")
  expect curlew_faces(tab) == ["The Squire, 53", "The Viking, 75"]
}

const one_left_out = "Your saved album is damaged, and 1 postcard was left out."

fn older_album_text(shots: [Framing]) -> Text {
  album_text(shots.map(it => as_older(postcard_of(it))))
}

// Postcards of three crags, with the second one's 42 changed to 160.
fn damaged() -> Text {
  older_album_text([first_view(2), squire_42, first_view(1)]).replace(":42,", ":160,")
}

fn open_with(text: Str, view: Framing, area: TabStorageArea = :unsent) -> BrowserTab {
  tab = come_back([], view: view)
  tab.store(:unsent, "album", none)
  tab.store(area, "album", text, is_heard: false)
  tab.reload()
  tab
}

test "one bad postcard doesn't cost her the rest, and she's told until she changes the album" {
  set_time_limit(5m)
  (area, key) = each((TabStorageArea.unsent, "album.unread"), (TabStorageArea.local, "album"))
  tab = open_with(damaged(), first_view(3), area: area)
  expect tab.is_visible("Album 2") and tab.is_visible(one_left_out)
  tab.reload()
  wait(1m)
  expect tab.is_visible(one_left_out)
  tab.click("Take postcard")
  expect not tab.is_visible(one_left_out)
  tab.reload()
  expect tab.is_visible("Album 3") and tab.count(css(".toast")) == 0
  expect saved_cards(tab).map(it => it.shot) == [first_view(1), first_view(2), first_view(3)]
  for step in ["Album 3", css(".postcard"), "Throw away"] { tab.click(step) }
  expect tab.stored(area, key) == damaged()
}

test "a saved album that holds one view twice opens with the better" {
  set_time_limit(5m)
  tab = open_with(older_album_text([first_view(1), old_man_86]), first_view(1))
  expect tab.is_visible(one_left_out)
  tab.click("Album 1")
  expect tab.texts(css(".postcard")) == ["86 The Old Man of Beacon Crag"]
}

test "a shutter that changes nothing leaves a damaged album, and the news of it, as they are" {
  set_time_limit(5m)
  tab = open_with(damaged(), first_view(1))
  tab.click("Take postcard")
  expect tab.is_visible("Your album keeps the 71 that it has of this view.")
  expect tab.is_visible(one_left_out) and tab.stored(:unsent, "album") == damaged()
}

test "an album that's damaged behind this tab's back is salvaged before it's changed" {
  set_time_limit(5m)
  tab = come_back([first_postcard(1)], view: first_view(3))
  if each(true, false) { tab.store(:unsent, "album", none) }
  is_heard = each(true, false)
  tab.store(:unsent, "album", damaged(), is_heard: is_heard)
  expect tab.is_visible(one_left_out) == is_heard and tab.count(css(".toast")) <= 1
  tab.click("Take postcard")
  expect saved_cards(tab).size == 3 and tab.stored(:unsent, "album.unread") == damaged()
}

test "a damaged album's text and its postcards outlast a spell of full storage" {
  set_time_limit(5m)
  tab = open_with(damaged(), first_view(3))
  tab.set_storage_full(true)
  tab.click("Take postcard")
  tab.click("Take postcard")
  expect tab.is_visible("Album 3") and not tab.is_visible(one_left_out)
  tab.set_storage_full(false)
  wait(5s)
  expect saved_cards(tab).size == 3 and tab.stored(:unsent, "album.unread") == damaged()
}
