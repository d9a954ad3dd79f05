// What stays in sight in windows of each shape. test/windows.py tries more, with real scrollbars.
import test_tabs { BrowserTab, css, wait }
import ./hiker {
  choose_file, come_back, file_of, finder, follow, messages, question, replace_hers, save_elsewhere,
  score, set_out,
}
import ./land/district { District }
import ./land/place_names
import ./rules/framing { Framing }
import ./rules/guidebook { entries_in }
import ./rules/postcard { Postcard }
import ./rules/samples { authors_album, authors_view, first_postcard, first_view, postcard_of }

with test_tabs

test "nothing covers the frame or spills off the side, from a phone to a wide screen" {
  set_time_limit(5m)
  tab = set_out()
  for (width, height) in [(340, 640), (800, 400), (990, 1100), (1280, 600), (1920, 1080)] {
    tab.resize(width, height)
    wait(200ms)
    frame = tab.bounding_box(css(".frame"))
    expect not tab.overflows_horizontally(css("html"))
    for panel in [".map", ".readout", ".controls"] {
      expect not frame.overlaps(tab.bounding_box(css(panel)))
    }
  }
}

test "the frame, the score and the seven buttons show together, on a small laptop or a phone" {
  set_time_limit(5m)
  witch = authors_view(1, "Hob Edge")
  (years, marks) = each((0, "93"), (10_000, "78"))
  tab = come_back([postcard_of(witch)], view: witch.after(years))
  var panels: List<Text> = [".map", ".masthead button"]
  if each(false, true) {
    for step in ["Guidebook", "Follow Ling Edge"] { tab.click(step) }
    panels.push(".directions")
  }

  for (width, height) in [(990, 600), (1024, 640), (844, 390), (667, 375), (360, 640)] {
    tab.resize(width, height)
    wait(200ms)
    expect score(tab) == marks and tab.count(css(".controls button")) == 7
    for (part, neighbors) in [
      (".frame", ".readout, .controls"),
      (".score", ".controls"),
      (".controls button", ".readout"),
    ] {
      others = tab.bounding_boxes(css("{neighbors}, {panels.join(", ")}"))
      for box in tab.bounding_boxes(css(part)) {
        expect box.x >= 0.0 and box.x + box.width <= F64(width)
        expect box.y >= 0.0 and box.y + box.height <= F64(height)
        expect not others.any(it => it.overlaps(box))
      }
    }
  }
}

test "the line stays in the window however it's scrolled, and keeps off the frame and the reading" {
  set_time_limit(5m)
  tab = come_back([], view: Framing { ..first_view(1), years: 10_000, pace: 279 })
  follow(tab, "Jackdaw Crag")
  for (width, height) in [(340, 640), (390, 800), (800, 360), (990, 600), (1280, 800)] {
    tab.resize(width, height)
    wait(200ms)
    for part in [".map .legend", "[aria-label=Guidebook]"] {
      tab.hover(css(part))
      box = tab.bounding_box(css(".directions"))
      expect box.y >= 0.0 and box.y + box.height <= F64(height) and box.x + box.width <= F64(width)
    }

    expect not tab.overflows_horizontally(css("html"))
    for part in [".frame", ".readout", ".controls", ".masthead hgroup p", "[aria-label=Help]"] {
      if tab.is_visible(css(part)) {
        expect not tab.bounding_box(css(".directions")).overlaps(tab.bounding_box(css(part)))
      }
    }
  }
}

test "a second message doesn't cover the close-up's score" {
  set_time_limit(5m)
  tab = set_out()
  tab.resize(1280, 800)
  tab.click("Take postcard")
  tab.click(finder)
  wait(1s)
  tab.click("Take postcard")
  expect score(tab) == "86" and tab.count(css(".toast")) == 2
  expect not tab.bounding_box(css(".toasts")).overlaps(tab.bounding_box(css(".score")))
}

test "no pile of messages and questions covers the reading or the controls, in any window" {
  set_time_limit(5m)
  card = first_postcard(1)
  tab = come_back(List.filled_by(6, i => Postcard {
    ..card,
    crag: i + 1,
    shot: Framing { ..card.shot, pace: i },
  }))

  // Each of these leaves an Undo, which no later message replaces.
  tab.press("b")
  for _ in 0..6 {
    tab.press_in(css(".postcards li:first-child .postcard"), "enter")
    tab.press_in("Throw away", "enter")
  }

  tab.press_in("Close", "enter")
  for _ in 0..3 { tab.press("p") }
  is_following = each(false, true)
  if is_following {
    tab.press("g")
    tab.press_in("Follow Hob Edge", "enter")
  }

  for (width, height) in [
    (1280, 800), (340, 640), (390, 800), (800, 700), (990, 600), (1920, 1080), (667, 375),
    (1280, 500),
  ] {
    tab.resize(width, height)
    wait(200ms)
    pile = tab.bounding_box(css(".toasts"))
    expect tab.count(css(".toast")) == 9 and pile.y >= 0.0 and pile.y + pile.height <= F64(height)
    for panel in [".readout", ".controls"] {
      expect not pile.overlaps(tab.bounding_box(css(panel)))
    }

    if is_following {
      expect not pile.overlaps(tab.bounding_box(css(".directions")))
    }
  }
}

test "on a phone, hundreds of postcards are named in a question whose answers stay in sight" {
  set_time_limit(10m)
  cards = authors_album()
  tab = come_back(cards.map(it => Postcard { ..it, score: 40, shot: it.shot.turned(0.01, 0.0) }))
  tab.resize(340, 640)
  tab.press("b")
  choose_file(tab, file_of(cards))
  expect question(tab)[0] == "The file beats 717 of your postcards. Replace them?"
  expect question(tab)[1].split_text("(40)").list().size == 718
  expect tab.bounding_box(css(".confirm h2")).y > 0.0 and tab.bounding_box("Replace").y < 600.0
  replace_hers(tab)
  for button in ["Save album", "Add from file"] {
    box = tab.bounding_box(button)
    expect box.y + box.height < 640.0 and not box.overlaps(tab.bounding_box(css(".toast")))
  }

  expect messages(tab) == ["717 postcards added"]
}

fn one_of_each_district() -> List<Postcard> {
  List.filled_by(77, i => postcard_of(entries_in(i + 1)[0].shot(District(i + 1))))
}

// The chosen district's name, if it's wholly in sight along with its first postcard.
fn name_in_sight(tab: BrowserTab) -> Text? {
  chosen = css("#districts [aria-selected=true]")
  (row, name) = (tab.bounding_box(css("#districts")), tab.bounding_box(chosen))
  if name.x < row.x - 1.0 or name.x + name.width > row.x + row.width + 1.0 { return none }
  (album, card) = (tab.bounding_box(css(".album")), tab.bounding_boxes(css(".postcard"))[0])
  if name.y < album.y or card.y + card.height > album.y + album.height { return none }
  tab.texts(chosen)[0]
}

test "an album of many districts opens with this one's name in sight" {
  set_time_limit(5m)
  (width, height) = each((1280, 800), (390, 844))
  tab = come_back(one_of_each_district(), view: first_view(61))
  tab.resize(width, height)
  tab.press("b")
  expect name_in_sight(tab) == "Swin Common"
}

test "the chosen district's name stays in sight, however the choice or the row changes" {
  set_time_limit(5m)
  (number, next) = each((1, 2), (40, 41), (77, 1))
  (cards, name) = (one_of_each_district(), place_names.district(number))
  tab = come_back([cards[number - 1]], view: first_view(number))
  tab.press("b")
  save_elsewhere(tab, cards)
  expect name_in_sight(tab) == name
  tab.resize(360, 640)
  wait(200ms)
  expect name_in_sight(tab) == name
  for step in [css(".postcard"), "All postcards"] { tab.click(step) }
  expect name_in_sight(tab) == name
  tab.press_in(name, "right")
  expect name_in_sight(tab) == place_names.district(next)

  // With its last postcard gone, the album turns to its first district.
  for step in [css(".postcard"), "Throw away"] { tab.click(step) }
  expect name_in_sight(tab) == place_names.district(if next == 1 { 2 } else { 1 })
}
