// Save album, and Add from file.
import test_tabs { css, open_blank_tab, wait }
import ./hiker {
  add_from_file, bearings, choose_file, come_back, file_of, messages, question, replace_hers,
  resting_view, save_elsewhere, saved_cards, set_out, start_file, tally,
}
import ./rules/samples {
  as_older, authors_album, authors_view, first_postcard, first_view, kestrel_pike_59, old_man_86,
  old_man_88, postcard_of, raven_rigg_83, revisited, the_file, the_three, witch_93,
}

with test_tabs

test "Save album downloads one text file, with the postcards of every district" {
  set_time_limit(5m)
  tab = come_back(the_three())
  tab.press("b")
  tab.press_in("Save album", "enter")
  expect tab.downloads().map(it => (it.name, it.text()))
    == [("Faces in the Cliffs album.txt", the_file)]
}

test "Save album is disabled just while the album is empty" {
  set_time_limit(5m)
  tab = set_out()
  tab.press("b")
  expect tab.is_disabled("Save album")
  for step in ["Close", "Take postcard", "Album 1"] { tab.click(step) }
  expect tab.is_enabled("Save album")
  for step in [css(".postcard"), "Throw away"] { tab.click(step) }
  expect tab.is_disabled("Save album")
}

test "a phone's new browser gets the file's postcards, like any that she took, and only once" {
  set_time_limit(5m)
  tab = open_blank_tab()
  tab.add_touch_screen()
  tab.resize(390, 800)
  tab.visit("/")
  tab.set_frame_rate(10)
  tab.tap("Album 0")
  expect tab.is_disabled("Save album") and not tab.overflows_horizontally(css(".album"))
  expect add_from_file(tab, the_file) == ["3 postcards added"] and saved_cards(tab) == the_three()
  expect add_from_file(tab, the_file) == ["0 postcards added, 3 not added"]
    and saved_cards(tab) == the_three()
  tab.tap("Save album")
  expect tab.downloads().map(it => it.text()) == [the_file]
  tab.tap("Micklemere")
  expect tab.texts(css(".postcard")) == ["83 Far future The Sleeping Viking of Raven Rigg"]
  for step in ["Winder Fells", "The Old Man of Beacon Crag, 86"] { tab.tap(step) }
  expect tab.texts(css("figcaption")) == ["Today: 86 of 100", "In 10,000 years: 72 of 100"]
  for step in ["All postcards", "The Sleeping Witch of Hob Edge, 93"] { tab.tap(step) }
  expect tab.is_visible("Return in 10,000 years")
  tab.tap("Stand here again")
  expect resting_view(tab) == witch_93
  for step in ["Guidebook", "Contents"] { tab.tap(step) }
  expect tab.texts(css(".contents li")).filter(it => not it.ends_with("Not begun"))
    == ["Micklemere 1 of 9 matched", "Winder Fells 1 of 9 matched"]
}

test "they join hers in every tab, and she stays where she is, following the same entry" {
  set_time_limit(5m)
  bishop = postcard_of(authors_view(1, "Jackdaw Crag"))
  tab = come_back([bishop, postcard_of(kestrel_pike_59)])
  for step in ["Guidebook", "Follow Ling Edge", "Album 2"] { tab.click(step) }
  (other, place) = (set_out(), resting_view(tab))
  expect add_from_file(tab, the_file) == ["3 postcards added"]
  tab.click("Close")
  for one in [tab, other] {
    for _ in 0..2 {
      expect one.is_visible("Album 5") and tally(one) == "2 of 9 matched"
      expect one.has_text(css(".directions"), "Walk back 342 paces") and resting_view(one) == place
      one.reload()
    }
  }
}

test "one that she has already isn't added again, but is now revisited" {
  set_time_limit(5m)
  tab = come_back([each(postcard_of(old_man_86), as_older(postcard_of(old_man_86)))])
  tab.press("b")
  expect add_from_file(tab, the_file) == ["2 postcards added, 1 not added"]
  expect saved_cards(tab)
    == [revisited(postcard_of(old_man_86)), postcard_of(witch_93), postcard_of(raven_rigg_83)]
}

test "a picture, an empty file and half of an album's are refused, and change nothing" {
  set_time_limit(5m)
  tab = come_back([postcard_of(old_man_86)])
  for step in ["Album 1", css(".postcard"), "Save picture", "All postcards"] { tab.click(step) }
  wait(1s)
  before = tab.stored(:unsent, "album")
  files: List<List<u8>> = [tab.downloads()[0].body, [], the_file.bytes[..the_file.size / 2]]
  for contents in files {
    expect add_from_file(tab, contents) == ["That file can't be read as an album."]
    expect tab.stored(:unsent, "album") == before and tab.count(css(".postcard")) == 1
  }
}

test "the page says that it's working until it's done, even if she closes the album" {
  set_time_limit(5m)
  tab = set_out()
  tab.press("b")
  start_file(tab, the_file)
  tab.press("escape")
  expect tab.is_visible("Working on that file…") and tab.is_visible("Album 0")
  wait(100ms)
  expect messages(tab) == ["3 postcards added"] and tab.is_visible("Album 3")
}

test "a file is added to the newest album, though this tab missed another's postcard" {
  set_time_limit(5m)
  tab = set_out()
  tab.press("b")
  save_elsewhere(tab, [postcard_of(witch_93)], is_heard: false)
  expect add_from_file(tab, the_file) == ["2 postcards added, 1 not added"]
    and saved_cards(tab) == the_three()
}

test "she's asked before a better postcard replaces hers, and nothing changes until she answers" {
  set_time_limit(5m)
  tab = come_back([first_postcard(1)])
  tab.press("b")
  choose_file(tab, the_file)
  wait(1m)
  expect question(tab) == [
    "The file beats 1 of your postcards. Replace it?",
    "The Old Man of Beacon Crag (71), Winder Fells",
  ]

  expect saved_cards(tab) == [first_postcard(1)] and messages(tab) == []
  replace_hers(tab)
  expect messages(tab) == ["3 postcards added"] and saved_cards(tab) == the_three()
  expect add_from_file(tab, the_file) == ["0 postcards added, 3 not added"]
    and saved_cards(tab) == the_three()
}

test "if she keeps hers, the rest of the file is still added" {
  set_time_limit(5m)
  tab = come_back([first_postcard(1)])
  tab.press("b")
  choose_file(tab, the_file)
  expect tab.is_focused("Keep mine")
  tab.press(each("enter", "escape"))
  expect question(tab) == [] and tab.is_visible("Working on that file…")
  wait(100ms)
  expect messages(tab) == ["2 postcards added, 1 not added"] and tab.count(css(".postcard")) == 2
  expect saved_cards(tab) == [first_postcard(1), postcard_of(witch_93), postcard_of(raven_rigg_83)]
}

test "a worse postcard of one of her views isn't added, and she isn't asked" {
  set_time_limit(5m)
  tab = come_back([postcard_of(old_man_86)])
  tab.press("b")
  expect add_from_file(tab, file_of([revisited(first_postcard(1))]))
    == ["0 postcards added, 1 not added"]
  expect question(tab) == [] and saved_cards(tab) == [postcard_of(old_man_86)]
}

test "a file's Replace asks again if another tab has since put in a postcard that wasn't named" {
  set_time_limit(5m)
  nudged = postcard_of(first_view(1).turned(0.01, 0.0))
  tab = come_back([first_postcard(1)])
  tab.press("b")
  choose_file(tab, the_file)
  save_elsewhere(tab, [nudged], is_heard: each(true, false))
  replace_hers(tab)
  expect saved_cards(tab) == [nudged]
  replace_hers(tab)
  expect saved_cards(tab) == the_three()
}

test "whenever another tab's postcard comes during the work, it's kept, or named before it goes" {
  set_time_limit(5m)
  nudged = postcard_of(first_view(1).turned(0.01, 0.0))
  bishop = as_older(postcard_of(authors_view(1, "Jackdaw Crag")))
  tab = come_back([first_postcard(1)])
  tab.press("b")
  choose_file(tab, the_file)
  tab.click("Replace")
  wait(each(5ms, 15ms))
  save_elsewhere(tab, [bishop, nudged], is_heard: each(true, false))
  wait(100ms)
  expect saved_cards(tab) == [bishop, nudged] and question(tab).size == 2
  replace_hers(tab)
  expect saved_cards(tab) == [postcard_of(bishop.shot)] + the_three()
}

test "a file that's chosen while another is at work waits its turn, and has its own question" {
  set_time_limit(5m)
  tab = come_back([first_postcard(1)])
  tab.press("b")
  for (name, his) in [("first.txt", old_man_86), ("second.txt", old_man_88)] {
    start_file(tab, file_of([postcard_of(his), postcard_of(witch_93)]), name: name)
  }

  wait(100ms)
  expect question(tab)[1] == "The Old Man of Beacon Crag (71), Winder Fells"
  replace_hers(tab)
  expect tab.is_visible("2 postcards added")
  expect question(tab)[1] == "The Old Man of Beacon Crag (86), Winder Fells"
  replace_hers(tab)
  expect tab.is_visible("1 postcard added, 1 not added")
  expect saved_cards(tab) == [postcard_of(witch_93), postcard_of(old_man_88)]
}

test "a file's question ends a walk, though its key is still held" {
  set_time_limit(5m)
  tab = come_back([first_postcard(1)])
  start = bearings(tab).pace
  tab.press("b")
  start_file(tab, file_of([postcard_of(old_man_86)]))
  tab.press("escape")
  tab.key_down("w")
  expect question(tab) == []
  wait(100ms)
  stop = bearings(tab)
  wait(1s)
  expect question(tab).size == 2 and stop.pace > start and bearings(tab) == stop
  tab.key_up("w")
  tab.click("Keep mine")
  wait(1s)
  expect bearings(tab) == stop and messages(tab) == ["0 postcards added, 1 not added"]
}

test "two tabs that add the file at once get one of each postcard" {
  set_time_limit(5m)
  tabs = [set_out(), set_out()]
  for tab in tabs {
    tab.press("b")
    start_file(tab, the_file)
  }

  wait(100ms)
  expect tabs.flat_map(tab => messages(tab)).sorted()
    == ["0 postcards added, 3 not added", "3 postcards added"]
  for tab in tabs {
    expect saved_cards(tab) == the_three() and tab.is_visible("Album 3")
  }
}

test "the author's view of every entry reaches a new browser, and earns all 77 stamps" {
  set_time_limit(10m)
  cards = authors_album()
  (laptop, phone) = (come_back(cards), come_back([], browser: "phone"))
  for step in ["Album 717", "Save album"] { laptop.click(step) }
  phone.resize(390, 800)
  phone.press("b")
  expect add_from_file(phone, laptop.downloads()[0].body) == ["717 postcards added"]
  expect saved_cards(phone) == Album.best_of(cards).cards
    and not phone.overflows_horizontally(css(".album"))
  for step in ["Close", "Guidebook", "Contents"] { phone.click(step) }
  expect phone.count(css(".contents .stamp")) == 77
}
