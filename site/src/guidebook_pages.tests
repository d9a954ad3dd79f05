import test_tabs { BrowserTab, TestColor, css, role, wait }
import vectors { vec2 }
import ./hiker {
  come_back, finder, resting_view, saved_cards, score, set_out, show_me, state_on_map, tally,
}
import ./land/district { District }
import ./rules/samples {
  authors_view, face_in, first_postcard, first_view, old_man_86, old_man_88, postcard_of, witch_93,
}

with test_tabs

fn entry_of(crag: Str) -> Text { ".entry:has([aria-label='Show me {crag}'])" }

// An entry's state, its par and her best, from a guidebook that's opened and then closed again.
fn look_up(tab: BrowserTab, crag: Str) -> Text {
  tab.click("Guidebook")
  words = tab.texts(css("{entry_of(crag)} p")).join(", ")
  tab.click("Close")
  words
}

fn promises(tab: BrowserTab) -> List<Text> { tab.texts(css(".readout .promise")) }

// The colors at the Old Man's brow, nose and chin, in his entry's picture.
fn old_mans_features(tab: BrowserTab) -> List<TestColor> {
  seen = face_in(authors_view(1, "Beacon Crag"))
  face = seen.likeness.face
  tab.press("g")
  picture = role(:img, "The author's view of Beacon Crag")
  scale = tab.bounding_box(picture).width / 480.0
  colors = [face.brow, face.nose, face.chin].map(at => {
    spot = (vec2(240.0, 190.0) + seen.point(at) * 330.0) * scale
    tab.color_at(picture, spot.x, spot.y)
  })

  tab.press("escape")
  colors
}

// The line is thinner than a pixel here, so it doesn't fill every one that it crosses.
fn is_pencil(color: TestColor) -> Bool { color.r < 60 and color.g < 60 and color.b < 60 }

test "the guidebook lists the same entries in any year and window, whatever the album has" {
  set_time_limit(5m)
  tab = if each(true, false) {
    set_out()
  } else {
    phone =
      come_back([postcard_of(authors_view(1, "Hart Pike"))], view: first_view(1).after(10_000))
    phone.resize(340, 640)
    phone
  }

  tab.press("g")
  expect tab.texts(css(".entry h3")) == [
    "The Sleeping Witch of Hob Edge",
    "The Old Man of Beacon Crag",
    "The Bishop of Jackdaw Crag",
    "The Viking of Curlew Pike",
    "The Sleeping Viking of Fox Scar",
    "The Sleeping Duchess of Ling Edge",
    "The King of Tinker Pike",
    "The Squire of Gallows Pike",
    "The Squire of Hart Pike",
  ]

  expect tab.texts(css(".entry .par b"))
    == [93, 87, 83, 80, 78, 77, 66, 62, 60].map(it => "Par {it}")
  expect not tab.overflows_horizontally(css(".guidebook"))
}

test "an entry is open below par, and has its pencil once it's matched" {
  set_time_limit(5m)
  tab = set_out()
  expect look_up(tab, "Beacon Crag") == "Open · Par 87, No postcard yet"
  tab.click(finder)
  wait(1s)
  expect score(tab) == "86" and promises(tab) == []
  tab.click("Take postcard")
  expect look_up(tab, "Beacon Crag") == "Open · Par 87, Your best: 86"
  expect not old_mans_features(tab).any(is_pencil)
  show_me(tab, "Beacon Crag")
  expect score(tab) == "87" and tally(tab) == "0 of 9 matched"
  expect promises(tab) == ["This would match the entry."]
  tab.click("Take postcard")
  expect promises(tab) == []
  expect saved_cards(tab).map(it => it.score) == [86, 87] and tally(tab) == "1 of 9 matched"
  expect look_up(tab, "Beacon Crag") == "Matched · Par 87, Your best: 87"
  expect old_mans_features(tab).any(is_pencil)
}

test "an entry follows the album, as postcards are replaced, thrown away and had back" {
  set_time_limit(5m)
  crag = "Beacon Crag"
  tab = come_back([postcard_of(old_man_86), postcard_of(authors_view(1, crag))], view: old_man_88)
  expect promises(tab) == ["This would better the entry."]
  tab.click("Take postcard")
  expect saved_cards(tab).map(it => it.score) == [87, 88] and tally(tab) == "1 of 9 matched"
  expect look_up(tab, crag) == "Bettered · Par 87, Your best: 88"
  for (marks, state) in [(88, "Matched"), (87, "Open")] {
    // This lets the last message go, so that there's only one Undo.
    wait(11s)
    tab.press("b")
    tab.click("The Old Man of Beacon Crag, {marks}")
    tab.click("Throw away")
    tab.click("Close")
    expect state_on_map(tab, crag) == state
  }

  expect look_up(tab, crag) == "Open · Par 87, No postcard yet" and tally(tab) == "0 of 9 matched"
  tab.click("Undo")
  expect look_up(tab, crag) == "Matched · Par 87, Your best: 87" and tally(tab) == "1 of 9 matched"
}

test "Show me gives the author's framing, from mid-walk, a glide or the future, and takes nothing" {
  set_time_limit(5m)
  tab = come_back([], view: first_view(1).after(10_000))
  doing = each("walking", "gliding", "coming back")
  match doing {
    "walking" => tab.key_down("w")
    "gliding" => tab.click("Walk to Hart Pike")
    else => tab.press("t")
  }

  wait(300ms)
  tab.click("Guidebook")
  tab.press_in("Show me Hob Edge", "enter")
  if doing == "walking" { tab.key_repeat("w") }
  expect resting_view(tab) == witch_93
  expect tab.texts(css(".readout h2")) == ["The Sleeping Witch of Hob Edge"] and score(tab) == "93"
  expect tab.count(css("dialog")) == 0 and saved_cards(tab) == []
}

test "a postcard of the far future can better an entry, and is marked as such" {
  set_time_limit(5m)
  today = first_postcard(13)
  tab = come_back([today], view: today.shot)
  show_me(tab, "Raven Rigg")
  expect tab.texts(css(".readout h2")) == ["The Sleeping Viking of Raven Rigg"]
  tab.click("10,000 years")
  wait(1s)
  expect promises(tab) == []
  wait(3s)
  expect promises(tab) == ["This would better the entry."]
  tab.click("Take postcard")
  expect look_up(tab, "Raven Rigg") == "Bettered · Par 82, Your best: 83 Far future"
  tab.press("b")
  expect tab.count(css(".postcard")) == 2
  expect tab.texts(css(".postcard:has(.far-future) .stamp")) == ["83"]
  expect tab.name_of(css(".postcard:has(.far-future)")).ends_with(", 83, far future")
  tab.press("escape")
  cards = saved_cards(tab)
  show_me(tab, "Raven Rigg")
  expect tab.count(css(".year")) == 0 and score(tab) == "82" and promises(tab) == []
  tab.click("Take postcard")
  expect saved_cards(tab) == cards and cards[1].score == 83
}

// The guidebook was surveyed by native code, and the page runs as JavaScript.
test "the page's own camera bears out every entry of every district" {
  set_time_limit(10m)
  first = each(1, 12, 23, 34, 45, 56, 67)
  tab = come_back([], view: first_view(first))
  for number in first..first + 11 {
    if number > first { tab.press_in("Next district", "enter") }
    district = District(number)
    tab.press("g")
    expect tab.texts(css(".entry h3")) == entries_in(number).map(it => it.face_name(district))
    tab.press("escape")
  }
}
