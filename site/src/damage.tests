// A saved album that's damaged: what's salvaged, what's set aside, and what she's told.
import test_tabs { TabStorageArea, css, wait }
import ./hiker { add_from_file, album_text, come_back, come_back_to_text, saved_cards }
import ./rules/framing { Framing }
import ./rules/samples {
  as_older, beside, first_postcard, first_view, old_man_86, postcard_of, squire_42, the_file,
  the_three,
}

with test_tabs

const unreadable = "The album that's saved in this browser can't be read, and has been set aside."

fn news_of_damage(some_were: Str) -> Text {
  "Your saved album is damaged, and {some_were} left out."
}

pub const one_left_out = news_of_damage("1 postcard was")

fn older_album_text(shots: [Framing]) -> Text {
  album_text(shots.map(it => as_older(postcard_of(it))))
}

// Postcards of three crags, with the second one's 42 changed to 160.
pub fn damaged_text() -> Text {
  older_album_text([first_view(2), squire_42, first_view(1)]).replace(":42,", ":160,")
}

test "she's told if her album can't be read, and its text is kept" {
  set_time_limit(5m)
  tab = come_back([beside(0, 50), beside(90, 60)])
  expect not tab.is_visible(unreadable)
  damaged = (tab.stored(:unsent, "album") else panic("no album")).first_bytes(200)
  tab.store(:unsent, "album", damaged, is_heard: false)
  tab.reload()
  expect tab.is_visible(unreadable)
  tab.click("Take postcard")
  expect tab.stored(:unsent, "album.unread") == damaged
}

test "an album whose text is spoiled while the page is open stays in sight, and is saved again" {
  set_time_limit(5m)
  tab = come_back([beside(90, 40)])
  tab.store(:unsent, "album", "spoiled")
  expect tab.is_visible(unreadable) and tab.is_visible("Album 1")
  tab.click("Take postcard")
  expect saved_cards(tab) == [beside(90, 40), beside(0, 71)]
  expect tab.stored(:unsent, "album.unread") == "spoiled"
}

test "whatever is saved, and wherever, she either gets her postcards or is told" {
  set_time_limit(5m)
  tab = come_back([beside(0, 50), beside(90, 60)])
  whole = tab.stored(:unsent, "album") else panic("no album")
  area = each(TabStorageArea.local, :unsent)
  tab.store(:unsent, "album", none)
  cases: List<(Text, Int, Text?)> = [
    (whole, 2, none),
    (whole.first_bytes(200), 0, unreadable),
    (whole.replace("\"district\":1", "\"district\":78"), 0, news_of_damage("2 postcards were")),
    (
      whole.replace("{beside(90, 60).side}", "{beside(0, 50).side}"),
      1,
      news_of_damage("1 postcard was"),
    ),
    (whole.replace("cards", "pages"), 0, unreadable),
  ]

  for (text, count, notice) in cases {
    tab.store(area, "album", text, is_heard: false)
    tab.reload()
    expect tab.is_visible("Album {count}")
    expect tab.count(css(".toast")) == (if notice is none { 0 } else { 1 })
    if notice is some(words) { expect tab.is_visible(words) }
  }

  // Once she has begun another album, the old one is no longer news.
  tab.click("Take postcard")
  tab.reload()
  expect tab.is_visible("Album 1") and not tab.is_visible(unreadable)
}

test "one bad postcard doesn't cost her the rest, and she's told until she changes the album" {
  set_time_limit(5m)
  (area, key) = each((TabStorageArea.unsent, "album.unread"), (TabStorageArea.local, "album"))
  tab = come_back_to_text(damaged_text(), first_view(3), area: area)
  expect tab.is_visible("Album 2") and tab.is_visible(one_left_out)
  tab.reload()
  wait(1m)
  expect tab.is_visible(one_left_out)
  tab.click("Take postcard")
  expect not tab.is_visible(one_left_out)
  tab.reload()
  expect tab.is_visible("Album 3") and tab.count(css(".toast")) == 0
  expect saved_cards(tab).map(it => it.shot) == [first_view(1), first_view(2), first_view(3)]
  for step in ["Album 3", css(".postcard"), "Throw away"] { tab.click(step) }
  expect tab.stored(area, key) == damaged_text()
}

test "a saved album that holds one view twice opens with the better" {
  set_time_limit(5m)
  tab = come_back_to_text(older_album_text([first_view(1), old_man_86]), first_view(1))
  expect tab.is_visible(one_left_out)
  tab.click("Album 1")
  expect tab.texts(css(".postcard")) == ["86 The Old Man of Beacon Crag"]
}

test "a shutter that changes nothing leaves a damaged album, and the news of it, as they are" {
  set_time_limit(5m)
  tab = come_back_to_text(damaged_text(), first_view(1))
  tab.click("Take postcard")
  expect tab.is_visible("Your album keeps the 71 that it has of this view.")
  expect tab.is_visible(one_left_out) and tab.stored(:unsent, "album") == damaged_text()
}

test "a file that adds nothing leaves a damaged album, and the news of it, as they are" {
  set_time_limit(5m)
  tab = come_back(the_three())
  damaged = (tab.stored(:unsent, "album") else panic("no album")).replace("[", "[null,")
  tab.store(:unsent, "album", damaged)
  tab.press("b")
  expect add_from_file(tab, the_file) == [
    "0 postcards added, 3 not added",
    "Your saved album is damaged, and 1 postcard was left out. OK F8",
  ]
  expect tab.stored(:unsent, "album") == damaged
}

test "an album that's damaged behind this tab's back is salvaged before it's changed" {
  set_time_limit(5m)
  tab = come_back([first_postcard(1)], view: first_view(3))
  if each(true, false) { tab.store(:unsent, "album", none) }
  is_heard = each(true, false)
  tab.store(:unsent, "album", damaged_text(), is_heard: is_heard)
  expect tab.is_visible(one_left_out) == is_heard and tab.count(css(".toast")) <= 1
  tab.click("Take postcard")
  expect saved_cards(tab).size == 3 and tab.stored(:unsent, "album.unread") == damaged_text()
}
