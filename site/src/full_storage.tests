// A browser whose storage fills up and is freed: first with one tab, and then with two.
import json
import random
import test_tabs { BrowserTab, css, open_blank_tab, wait }
import ./damage { damaged_text, one_left_out }
import ./hiker {
  add_from_file, album_text, come_back, come_back_to_text, file_of, messages, open_album,
  save_elsewhere, saved_cards, set_out, show_me, tally,
}
import ./rules/album { Album }
import ./rules/album_file { unpack }
import ./rules/postcard { Postcard }
import ./rules/samples {
  authors_view, beside, first_postcard, first_view, old_man, old_man_86, postcard_of, raven_rigg_83,
  the_file, the_three, witch_93,
}

with test_tabs

fn saved_file(tab: BrowserTab) -> List<Postcard> {
  tab.press("b")
  for step in ["Save album", "Close"] { tab.press_in(step, "enter") }
  file = tab.downloads().last() else panic("nothing was downloaded")
  unpack(file.text())?.cards else panic("the file can't be read")
}

fn has_owned_up(tab: BrowserTab, card: Postcard) -> Bool {
  tab.texts(css(".toast"))
    .any(it => it.contains("Another tab saved first") and it.contains("{card.name} ({card.score})"))
}

test "she's told when the album can't be saved, and keeps the postcard for now" {
  set_time_limit(5m)
  tab = set_out()
  tab.set_storage_full(true)
  tab.click("Take postcard")
  expect tab.is_visible("Your changes couldn't be saved on this device.") and saved_cards(tab) == []
  expect open_album(tab) == ["71 {old_man}"]
}

test "a postcard that can't be saved isn't called safe, and is saved once there's room" {
  set_time_limit(5m)
  tab = set_out()
  tab.set_storage_full(true)
  tab.click("Take postcard")
  expect tab.texts(css(".toast")) == ["{old_man} isn't saved yet, and will be lost if you leave. ×"]
  tab.set_storage_full(false)
  wait(5s)
  tab.reload()
  expect open_album(tab) == ["71 {old_man}"]
}

test "whatever she does while storage is full is saved as it would have been, once there's room" {
  set_time_limit(5m)
  open_one = ["Album 1", css(".postcard")]
  steps: List<Text> = match each(0..4) {
    0 => ["Take postcard"]
    1 => ["Next district", "Take postcard", "Next district", "Take postcard"]
    2 => open_one + ["Return in 10,000 years"]
    else => open_one + ["Throw away", "Undo", "Close", "Take postcard"]
  }

  var albums = List<List<Postcard>>()
  for is_full in [false, true] {
    tab = come_back([beside(10, 50)], browser: "full: {is_full}")
    tab.set_reduced_motion(true)
    tab.set_storage_full(is_full)
    for step in steps { tab.click(step) }
    wait(1m)
    tab.set_storage_full(false)
    wait(5s)
    albums.push(saved_cards(tab))
    tab.close()
  }

  expect albums[0] != [beside(10, 50)] and albums[1] == albums[0]
}

test "postcards that can't be saved aren't called safe, and are saved once there's room" {
  set_time_limit(5m)
  tab = set_out()
  tab.set_storage_full(true)
  tab.press("b")
  expect add_from_file(tab, the_file) == [
    "3 postcards added",
    "Your album isn't saved yet, and its changes will be lost if you leave.",
  ]
  expect add_from_file(tab, the_file) == ["0 postcards added, 3 not added"]
    and saved_cards(tab) == []
  tab.set_storage_full(false)
  wait(5s)
  expect saved_cards(tab) == the_three()
}

test "a postcard that the browser had no room for reaches another browser" {
  set_time_limit(5m)
  tab = set_out()
  tab.set_storage_full(true)
  show_me(tab, "Fox Scar")
  for step in ["Take postcard", "Album 1", "Save album"] { tab.press_in(step, "enter") }
  other = come_back([], browser: "other")
  other.press("b")
  expect saved_cards(tab) == []
    and add_from_file(other, tab.downloads()[0].body) == ["1 postcard added"]
  expect other.texts(css(".postcard")) == ["78 The Sleeping Viking of Fox Scar"]
  other.click("Close")
  expect tally(other) == "1 of 9 matched"
}

test "a damaged album's text and its postcards outlast a spell of full storage" {
  set_time_limit(5m)
  tab = come_back_to_text(damaged_text(), first_view(3))
  tab.set_storage_full(true)
  tab.click("Take postcard")
  tab.click("Take postcard")
  expect tab.is_visible("Album 3") and not tab.is_visible(one_left_out)
  tab.set_storage_full(false)
  wait(5s)
  expect saved_cards(tab).size == 3 and tab.stored(:unsent, "album.unread") == damaged_text()
}

test "a tab that had no room tells what it lost to another's save, and then goes on saving" {
  set_time_limit(5m)
  (a, b) = (come_back([postcard_of(witch_93), postcard_of(old_man_86)]), set_out())
  a.set_storage_full(true)
  show_me(a, "Fox Scar")
  a.press_in("Take postcard", "enter")
  expect messages(a)
    == ["The Sleeping Viking of Fox Scar isn't saved yet, and will be lost if you leave."]
  for step in ["Album 2", "The Sleeping Witch of Hob Edge, 93", "Throw away", "Close"] {
    b.press_in(step, "enter")
  }

  a.set_storage_full(false)
  show_me(b, "Jackdaw Crag")
  b.press_in("Take postcard", "enter")
  wait(10s)
  bishop = postcard_of(authors_view(1, "Jackdaw Crag"))
  a.press("b")
  a.press_in("Save album", "enter")
  expect a.downloads().map(it => it.text()) == [file_of([postcard_of(old_man_86), bishop])]
  expect messages(a)
    == ["Another tab saved first, so The Sleeping Viking of Fox Scar (78) was lost."]
  expect not a.is_visible("Your changes couldn't be saved on this device.")

  expect add_from_file(a, file_of([postcard_of(raven_rigg_83)])) == ["1 postcard added"]
  a.click("Close")
  show_me(a, "Ling Edge")
  a.press_in("Take postcard", "enter")
  ling_edge = postcard_of(authors_view(1, "Ling Edge"))
  expect messages(a) == ["{ling_edge.name} is in your album."] and b.is_visible("Album 4")
  a.reload()
  expect a.is_visible("Album 4")
    and saved_cards(a) == [postcard_of(old_man_86), bishop, postcard_of(raven_rigg_83), ling_edge]
}

test "however full storage and two tabs' postcards interleave, none goes unsaid, and both recover" {
  set_time_limit(20m)
  var draws = random.new(each(0..6))

  // Each tab walks on from a district of its own, and takes one postcard in each.
  var districts = [1, 40]
  tabs = [come_back([first_postcard(77)]), open_blank_tab()]
  tabs[1].store(:local, "last rest", json.encode(first_view(40)))

  // A small window is much quicker to paint.
  for tab in tabs { tab.resize(360, 640) }
  tabs[1].visit("/")
  tabs[1].set_frame_rate(10)

  var safe: List<Postcard> = [first_postcard(77)]
  var at_risk = List<(Int, Postcard)>()
  for is_full in [true, false, true, false] {
    tabs[0].set_storage_full(is_full)
    for _ in 0..=draws.below(3) {
      // That's long enough for a tab to try again.
      if draws.below(4) == 0 { wait(3s) }
      which = draws.below(2)
      card = first_postcard(districts[which])
      for step in ["Take postcard", "Next district"] { tabs[which].press_in(step, "enter") }
      districts[which] += 1
      if is_full { at_risk.push((which, card)) } else { safe.push(card) }
    }

    for tab in tabs {
      file = saved_file(tab)
      expect every card in safe + saved_cards(tab) { file.has(card) }
    }
  }

  wait(5s)
  saved = saved_cards(tabs[0])
  expect every card in safe { saved.has(card) }
  expect every (which, card) in at_risk { saved.has(card) != has_owned_up(tabs[which], card) }
  for tab in tabs {
    expect tab.is_visible("Album {saved.size}")
    expect not tab.is_visible("Your changes couldn't be saved on this device.")
  }
}

test "Save album has another tab's postcard, even if this one is out of room or never heard of it" {
  set_time_limit(5m)
  tab = come_back([first_postcard(2)])
  is_full = each(false, true)
  tab.set_storage_full(is_full)
  tab.click("Take postcard")
  theirs = saved_cards(tab) + [first_postcard(3)]
  save_elsewhere(tab, theirs, is_heard: each(false, true))
  file = saved_file(tab)
  expect every card in theirs { file.has(card) }
  tab.set_storage_full(false)
  wait(5s)
  expect saved_cards(tab) == theirs and has_owned_up(tab, first_postcard(1)) == is_full
}

test "two postcards that are lost to another tab's save are both named, and the news stays" {
  set_time_limit(5m)
  (a, b) = (set_out(), set_out())
  a.set_storage_full(true)
  for crag in ["Hob Edge", "Fox Scar"] {
    show_me(a, crag)
    a.press_in("Take postcard", "enter")
  }

  a.set_storage_full(false)
  b.press("p")
  lost = "The Sleeping Witch of Hob Edge (93) and The Sleeping Viking of Fox Scar (78)"
  for pause in [0s, 1m] {
    wait(pause)
    expect a.is_visible("Album 1") and a.is_visible("Another tab saved first, so {lost} were lost.")
  }
}

test "she's told of any other change that's lost, and of none that the other tab made too" {
  set_time_limit(5m)
  (first, second, third) = (first_postcard(1), first_postcard(2), first_postcard(3))
  tab = come_back([second])
  tab.set_storage_full(true)
  cases: List<(List<Text>, List<Postcard>, List<Text>)> = [
    (["Take postcard"], [second, first], []),
    (
      ["Album 1", css(".postcard"), "Throw away"],
      [second, third],
      ["your changes to the album here were"],
    ),
    (
      ["Album 1", css(".postcard"), "Return in 10,000 years"],
      [second, third],
      ["your changes to the album here were"],
    ),
    (
      List.filled_by(10, i => if i % 2 == 0 { "Next district" } else { "Take postcard" }),
      [second, first],
      ["4 postcards were"],
    ),
  ]

  (steps, theirs, lost) = cases[each(0..4)]
  for step in steps { tab.press_in(step, "enter") }
  save_elsewhere(tab, theirs)
  expect tab.texts(css(".toast")).filter(it => it.starts_with("Another tab"))
    == lost.map(it => "Another tab saved first, so {it} lost. ×")
  expect tab.is_visible("Album 2")
}

test "an album that's damaged while this tab is out of room is salvaged, and its text is kept" {
  set_time_limit(5m)
  tab = come_back([])
  tab.set_storage_full(true)
  tab.click("Take postcard")
  damaged = album_text([first_postcard(2)]).replace("[", "[null,")
  tab.store(:unsent, "album", damaged)
  tab.set_storage_full(false)
  wait(5s)
  expect has_owned_up(tab, first_postcard(1)) and saved_cards(tab) == [first_postcard(2)]
  expect tab.stored(:unsent, "album.unread") == damaged
}
