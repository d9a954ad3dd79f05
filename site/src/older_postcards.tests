// What earlier versions of the page saved: postcards with no gaze, and an album in another area.
import test_tabs { css }
import ./hiker {
  add_from_file, album_text, come_back, curlew_faces, file_of, saved_cards, set_out, state_on_map,
  tally,
}
import ./rules/samples {
  as_older, authors_view, beside, curlew, first_view, old_man, postcard_of, squire_42, squire_53,
  viking_69, viking_75,
}

with test_tabs

test "an album from an earlier version is carried on, and what she throws out of it stays out" {
  set_time_limit(5m)
  tab = set_out()
  tab.store(:local, "album", album_text([beside(90, 40)]))
  tab.reload()
  tab.click("Take postcard")
  expect saved_cards(tab) == [beside(90, 40), beside(0, 71)]
  tab.click("Album 2")
  for marks in [40, 71] {
    tab.click("{old_man}, {marks}")
    tab.click("Throw away")
  }

  tab.reload()
  expect tab.is_visible("Album 0")
}

test "a postcard from an earlier version is replaced like a new one" {
  set_time_limit(5m)
  (old_view, asks) = each((viking_69, false), (squire_42, true))
  tab = come_back([as_older(postcard_of(old_view))], view: curlew(23_000, 30_000))
  tab.click("Take postcard")
  expect tab.is_visible("Replace") == asks
  expect curlew_faces(tab) == [if asks { "The Squire, 42" } else { "The Viking, 74" }]
}

test "Undo puts an earlier version's Viking back beside the Squire, from another district" {
  set_time_limit(5m)
  tab = come_back([as_older(postcard_of(viking_75))], view: squire_53)
  for step in [
    "Album 1", css(".postcard"), "Throw away", "Close", "Take postcard", "Next district",
  ] {
    tab.click(step)
  }

  tab.click("Undo")
  expect curlew_faces(tab) == ["The Squire, 53", "The Viking, 75"]
}

test "a file's Viking gets his own place beside an earlier version's Squire" {
  set_time_limit(5m)
  squire = postcard_of(squire_53)
  viking = postcard_of(viking_75)
  tab = come_back([as_older(squire)], view: first_view(2))
  tab.press("b")
  expect add_from_file(tab, file_of([viking])) == ["1 postcard added"]
    and saved_cards(tab) == [squire, viking]
}

test "a postcard from an earlier version counts, and so does one that's salvaged" {
  set_time_limit(5m)
  cards = ["Hob Edge", "Fox Scar"].map(it => as_older(postcard_of(authors_view(1, it))))
  whole = album_text(cards)
  tab = set_out()
  tab.store(:local, "album", whole)
  expect tally(tab) == "2 of 9 matched"
  tab.store(:unsent, "album", whole.replace("\"score\":78", "\"score\":178"))
  expect tally(tab) == "1 of 9 matched" and state_on_map(tab, "Fox Scar") == "Open"
}
