import test_tabs { BrowserTab, css, wait }
import ./hiker {
  bearings, come_back, open_album, resting_view, save_elsewhere, saved_cards, score, set_out,
}
import ./land/district { District }
import ./rules/guidebook { entries_in }
import ./rules/postcard { Postcard }
import ./rules/samples { beside, far_off, first_view, old_man, old_man_86, old_man_88, postcard_of }

with test_tabs

test "opening the album ends a walk, whose key is then let go unheard" {
  set_time_limit(5m)
  tab = set_out()
  tab.key_down("w")
  tab.click("Album 0")
  tab.key_up("w")
  tab.click("Close")
  rest = bearings(tab)
  wait(1s)
  expect bearings(tab) == rest
}

test "each district has a page, from which she can go back there" {
  set_time_limit(5m)
  tab = set_out()
  tab.press("p")
  tab.click("Next district")
  name = tab.texts(css(".readout h2"))[0]
  tab.press("p")
  expect open_album(tab) == ["68 {name}"]
  tab.click("Winder Fells")
  expect tab.texts(css(".postcard")) == ["71 {old_man}"]
  tab.click(css(".postcard"))
  tab.click("Stand here again")
  expect tab.texts(css(".map h2")) == ["Winder Fells"] and score(tab) == "71"
}

test "a page lists its postcards best first, and each button acts on the one that's open" {
  set_time_limit(5m)
  (least, chosen, best) = (beside(-40, 40), beside(40, 60), beside(0, 71))
  tab = come_back([least, best, chosen, postcard_of(far_off)])
  expect open_album(tab) == ["71 {old_man}", "60 {old_man}", "40 {old_man}"]
  tab.click("{old_man}, 60")
  tab.click("Stand here again")
  expect resting_view(tab) == chosen.shot
  tab.press("b")
  tab.click("{old_man}, 60")
  tab.click("Throw away")
  expect saved_cards(tab) == [least, best, postcard_of(far_off)]
}

test "an open postcard gives way to the album's pages when another tab replaces it" {
  set_time_limit(5m)
  a = come_back([postcard_of(old_man_86)], view: old_man_88)
  b = set_out()
  for step in ["Album 1", css(".postcard")] { a.click(step) }
  expect a.texts(css(".album h2")) == [old_man]
  b.click("Take postcard")
  expect b.is_visible("This 88 takes the place of your 86.")
  expect a.texts(css(".album h2")) == ["Your album"]
  expect a.texts(css(".postcard")) == ["88 {old_man}"]
}

fn one_of_each_district() -> List<Postcard> {
  List.filled_by(77, i => postcard_of(entries_in(i + 1)[0].shot(District(i + 1))))
}

// The chosen district's name, if it's wholly in sight along with its first postcard.
fn name_in_sight(tab: BrowserTab) -> Text? {
  chosen = css("#districts [aria-selected=true]")
  (row, name) = (tab.bounding_box(css("#districts")), tab.bounding_box(chosen))
  if name.x < row.x - 1.0 or name.x + name.width > row.x + row.width + 1.0 { return none }
  (album, card) = (tab.bounding_box(css(".album")), tab.bounding_boxes(css(".postcard"))[0])
  if name.y < album.y or card.y + card.height > album.y + album.height { return none }
  tab.texts(chosen)[0]
}

test "an album of many districts opens with this one's name in sight" {
  set_time_limit(5m)
  (width, height) = each((1280, 800), (390, 844))
  tab = come_back(one_of_each_district(), view: first_view(61))
  tab.resize(width, height)
  tab.press("b")
  expect name_in_sight(tab) == "Swin Common"
}

test "the chosen district's name stays in sight, however the choice or the row changes" {
  set_time_limit(5m)
  (number, next) = each((1, 2), (40, 41), (77, 1))
  (cards, name) = (one_of_each_district(), place_names.district(number))
  tab = come_back([cards[number - 1]], view: first_view(number))
  tab.press("b")
  save_elsewhere(tab, cards)
  expect name_in_sight(tab) == name
  tab.resize(360, 640)
  wait(200ms)
  expect name_in_sight(tab) == name
  for step in [css(".postcard"), "All postcards"] { tab.click(step) }
  expect name_in_sight(tab) == name
  tab.press_in(name, "right")
  expect name_in_sight(tab) == place_names.district(next)

  // With its last postcard gone, the album turns to its first district.
  for step in [css(".postcard"), "Throw away"] { tab.click(step) }
  expect name_in_sight(tab) == place_names.district(if next == 1 { 2 } else { 1 })
}
