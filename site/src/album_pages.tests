import test_tabs { BrowserTab, TabStorageArea, css, wait }
import ./hiker {
  album_text, bearings, come_back, open_album, resting_view, save_elsewhere, saved_cards, score,
  set_out,
}
import ./land/district { District }
import ./rules/guidebook { entries_in }
import ./rules/postcard { Postcard }
import ./rules/samples { beside, far_off, first_view, old_man, old_man_86, old_man_88, postcard_of }

with test_tabs

test "two tabs share one album" {
  set_time_limit(5m)
  (one, two) = (set_out(), set_out())
  for _ in 0..4 { two.press("e") }
  best = score(two)
  two.press("p")
  one.press("p")
  expect open_album(one) == ["{best} {old_man}"]
}

test "opening the album ends a walk, whose key is then let go unheard" {
  set_time_limit(5m)
  tab = set_out()
  tab.key_down("w")
  tab.click("Album 0")
  tab.key_up("w")
  tab.click("Close")
  rest = bearings(tab)
  wait(1s)
  expect bearings(tab) == rest
}

test "each district has a page, from which she can go back there" {
  set_time_limit(5m)
  tab = set_out()
  tab.press("p")
  tab.click("Next district")
  name = tab.texts(css(".readout h2"))[0]
  tab.press("p")
  expect open_album(tab) == ["68 {name}"]
  tab.click("Winder Fells")
  expect tab.texts(css(".postcard")) == ["71 {old_man}"]
  tab.click(css(".postcard"))
  tab.click("Stand here again")
  expect tab.texts(css(".map h2")) == ["Winder Fells"] and score(tab) == "71"
}

test "a tab that missed another's postcard doesn't lose it, or save a worse one beside it" {
  set_time_limit(5m)
  cards: List<Postcard> = [beside(10, 90), beside(90, 40)]
  tab = set_out()
  save_elsewhere(tab, cards, is_heard: false)
  tab.click("Take postcard")
  expect tab.is_visible("Your album keeps the 90 that it has of this view.")
  expect saved_cards(tab) == cards
}

test "an album from an earlier version is carried on, and what she throws out of it stays out" {
  set_time_limit(5m)
  tab = set_out()
  tab.store(:local, "album", album_text([beside(90, 40)]))
  tab.reload()
  tab.click("Take postcard")
  expect saved_cards(tab) == [beside(90, 40), beside(0, 71)]
  tab.click("Album 2")
  for marks in [40, 71] {
    tab.click("{old_man}, {marks}")
    tab.click("Throw away")
  }

  tab.reload()
  expect tab.is_visible("Album 0")
}

test "she's told when the album can't be saved, and keeps the postcard for now" {
  set_time_limit(5m)
  tab = set_out()
  tab.set_storage_full(true)
  tab.click("Take postcard")
  expect tab.is_visible("Your changes couldn't be saved on this device.") and saved_cards(tab) == []
  expect open_album(tab) == ["71 {old_man}"]
}

test "a postcard that can't be saved isn't called safe, and is saved once there's room" {
  set_time_limit(5m)
  tab = set_out()
  tab.set_storage_full(true)
  tab.click("Take postcard")
  expect tab.texts(css(".toast")) == ["{old_man} isn't saved yet, and will be lost if you leave. ×"]
  tab.set_storage_full(false)
  wait(5s)
  tab.reload()
  expect open_album(tab) == ["71 {old_man}"]
}

test "whatever she does while storage is full is saved as it would have been, once there's room" {
  set_time_limit(5m)
  open_one = ["Album 1", css(".postcard")]
  steps: List<Text> = match each(0..4) {
    0 => ["Take postcard"]
    1 => ["Next district", "Take postcard", "Next district", "Take postcard"]
    2 => open_one + ["Return in 10,000 years"]
    else => open_one + ["Throw away", "Undo", "Close", "Take postcard"]
  }

  var albums = List<List<Postcard>>()
  for is_full in [false, true] {
    tab = come_back([beside(10, 50)], browser: "full: {is_full}")
    tab.set_reduced_motion(true)
    tab.set_storage_full(is_full)
    for step in steps { tab.click(step) }
    wait(1m)
    tab.set_storage_full(false)
    wait(5s)
    albums.push(saved_cards(tab))
    tab.close()
  }

  expect albums[0] != [beside(10, 50)] and albums[1] == albums[0]
}

const unreadable = "The album that's saved in this browser can't be read, and has been set aside."

test "she's told if her album can't be read, and its text is kept" {
  set_time_limit(5m)
  tab = come_back([beside(0, 50), beside(90, 60)])
  expect not tab.is_visible(unreadable)
  damaged = (tab.stored(:unsent, "album") else panic("no album")).first_bytes(200)
  tab.store(:unsent, "album", damaged, is_heard: false)
  tab.reload()
  expect tab.is_visible(unreadable)
  tab.click("Take postcard")
  expect tab.stored(:unsent, "album.unread") == damaged
}

test "an album whose text is spoiled while the page is open stays in sight, and is saved again" {
  set_time_limit(5m)
  tab = come_back([beside(90, 40)])
  tab.store(:unsent, "album", "spoiled")
  expect tab.is_visible(unreadable) and tab.is_visible("Album 1")
  tab.click("Take postcard")
  expect saved_cards(tab) == [beside(90, 40), beside(0, 71)]
  expect tab.stored(:unsent, "album.unread") == "spoiled"
}

fn left_out(some_were: Str) -> Text { "Your saved album is damaged, and {some_were} left out." }

test "whatever is saved, and wherever, she either gets her postcards or is told" {
  set_time_limit(5m)
  tab = come_back([beside(0, 50), beside(90, 60)])
  whole = tab.stored(:unsent, "album") else panic("no album")
  area = each(TabStorageArea.local, :unsent)
  tab.store(:unsent, "album", none)
  cases: List<(Text, Int, Text?)> = [
    (whole, 2, none),
    (whole.first_bytes(200), 0, unreadable),
    (whole.replace("\"district\":1", "\"district\":78"), 0, left_out("2 postcards were")),
    (whole.replace("{beside(90, 60).side}", "{beside(0, 50).side}"), 1, left_out("1 postcard was")),
    (whole.replace("cards", "pages"), 0, unreadable),
  ]

  for (text, count, notice) in cases {
    tab.store(area, "album", text, is_heard: false)
    tab.reload()
    expect tab.is_visible("Album {count}")
    expect tab.count(css(".toast")) == (if notice is none { 0 } else { 1 })
    if notice is some(words) { expect tab.is_visible(words) }
  }

  // Once she has begun another album, the old one is no longer news.
  tab.click("Take postcard")
  tab.reload()
  expect tab.is_visible("Album 1") and not tab.is_visible(unreadable)
}

test "a page lists its postcards best first, and each button acts on the one that's open" {
  set_time_limit(5m)
  (least, chosen, best) = (beside(-40, 40), beside(40, 60), beside(0, 71))
  tab = come_back([least, best, chosen, postcard_of(far_off)])
  expect open_album(tab) == ["71 {old_man}", "60 {old_man}", "40 {old_man}"]
  tab.click("{old_man}, 60")
  tab.click("Stand here again")
  expect resting_view(tab) == chosen.shot
  tab.press("b")
  tab.click("{old_man}, 60")
  tab.click("Throw away")
  expect saved_cards(tab) == [least, best, postcard_of(far_off)]
}

test "an open postcard gives way to the album's pages when another tab replaces it" {
  set_time_limit(5m)
  a = come_back([postcard_of(old_man_86)], view: old_man_88)
  b = set_out()
  for step in ["Album 1", css(".postcard")] { a.click(step) }
  expect a.texts(css(".album h2")) == [old_man]
  b.click("Take postcard")
  expect b.is_visible("This 88 takes the place of your 86.")
  expect a.texts(css(".album h2")) == ["Your album"]
  expect a.texts(css(".postcard")) == ["88 {old_man}"]
}

fn one_of_each_district() -> List<Postcard> {
  List.filled_by(77, i => postcard_of(entries_in(i + 1)[0].shot(District(i + 1))))
}

// The chosen district's name, if it's wholly in sight along with its first postcard.
fn name_in_sight(tab: BrowserTab) -> Text? {
  chosen = css("#districts [aria-selected=true]")
  (row, name) = (tab.bounding_box(css("#districts")), tab.bounding_box(chosen))
  if name.x < row.x - 1.0 or name.x + name.width > row.x + row.width + 1.0 { return none }
  (album, card) = (tab.bounding_box(css(".album")), tab.bounding_boxes(css(".postcard"))[0])
  if name.y < album.y or card.y + card.height > album.y + album.height { return none }
  tab.texts(chosen)[0]
}

test "an album of many districts opens with this one's name in sight" {
  set_time_limit(5m)
  (width, height) = each((1280, 800), (390, 844))
  tab = come_back(one_of_each_district(), view: first_view(61))
  tab.resize(width, height)
  tab.press("b")
  expect name_in_sight(tab) == "Swin Common"
}

test "the chosen district's name stays in sight, however the choice or the row changes" {
  set_time_limit(5m)
  (number, next) = each((1, 2), (40, 41), (77, 1))
  (cards, name) = (one_of_each_district(), place_names.district(number))
  tab = come_back([cards[number - 1]], view: first_view(number))
  tab.press("b")
  save_elsewhere(tab, cards)
  expect name_in_sight(tab) == name
  tab.resize(360, 640)
  wait(200ms)
  expect name_in_sight(tab) == name
  for step in [css(".postcard"), "All postcards"] { tab.click(step) }
  expect name_in_sight(tab) == name
  tab.press_in(name, "right")
  expect name_in_sight(tab) == place_names.district(next)

  // With its last postcard gone, the album turns to its first district.
  for step in [css(".postcard"), "Throw away"] { tab.click(step) }
  expect name_in_sight(tab) == place_names.district(if next == 1 { 2 } else { 1 })
}
