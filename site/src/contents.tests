import test_tabs { BrowserTab, css }
import ./hiker { come_back, resting_view, saved_cards, set_out, show_me, state_on_map, tally }
import ./land/district { District }
import ./rules/framing { Framing }
import ./rules/guidebook { Entry }
import ./rules/postcard { Postcard }
import ./rules/samples { first_postcard, first_view, kestrel_pike_59 }

with test_tabs

fn open_contents(tab: BrowserTab) {
  tab.press("g")
  tab.click("Contents")
}

fn row(tab: BrowserTab, district: Str) -> Text? {
  tab.texts(css(".contents li")).first_where(it => it.starts_with("{district} "))
}

test "the contents list every district once, alphabetically" {
  set_time_limit(5m)
  tab = set_out()
  open_contents(tab)
  names = tab.texts(css(".contents .name"))
  expect names.size == 77 and Set.of(names).size == 77 and names == names.sorted()
  expect tab.texts(css(".contents .count")) == List<Text>.filled(77, "Not begun")
}

test "any postcard begins a district, which has its stamp only while every entry is matched" {
  set_time_limit(5m)
  tab = come_back([], view: kestrel_pike_59)
  tab.click("Take postcard")
  expect saved_cards(tab).map(it => (it.name, it.score)) == [("The Viking of Kestrel Pike", 59)]
  expect state_on_map(tab, "Kestrel Pike") == "Unlisted"
  open_contents(tab)
  expect row(tab, "Winder Fells") == "Winder Fells 0 of 9 matched"
  expect row(tab, "Mickle Moor") == "Mickle Moor Not begun"
  tab.press("escape")
  for entry in entries_in(1) {
    show_me(tab, District(1).crags[entry.crag].name)
    tab.press("p")
  }

  open_contents(tab)
  expect row(tab, "Winder Fells") == "Winder Fells Complete 9 of 9 matched"
  other = set_out()
  other.press("b")
  other.click("The King of Tinker Pike, 66")
  other.click("Throw away")
  expect row(tab, "Winder Fells") == "Winder Fells 8 of 9 matched"
    and tally(tab) == "8 of 9 matched"
}

test "choosing a district goes there as the map's arrows do, and turns to its entries" {
  set_time_limit(5m)
  years = each(0, 10_000)
  tab = come_back([], view: first_view(1).after(years))
  tab.resize(340, 640)
  tab.press("g")
  tab.press_in("Entries", "right")
  expect not tab.overflows_horizontally(css(".guidebook"))
  tab.press_in("Harrowdale Not begun", "enter")
  expect resting_view(tab) == first_view(77).after(years)
  expect tab.texts(css("#chapter")) == ["Harrowdale: 0 of 8 matched"]
    and tab.count(css(".entry")) == 8
  expect tab.texts(css(".entry h3"))[0] == "The Sleeping Shepherd of Curlew Edge"
  expect tab.texts(css(".entry .par b"))[0] == "Par 91"
  expect tab.is_focused(css("#chapter")) and tab.bounding_box("Contents").y > 0.0
}

test "with postcards in every district, each has its own count at once" {
  set_time_limit(5m)
  model = first_postcard(1)

  // Each district's first entry is just missed, and as many as 6 of the rest are matched.
  cards = by_name.flat_map(district => List.filled_by(district % 7 + 1, i => {
    Entry { crag, pace, par, .. } = entries_in(district)[i]
    shot = Framing { ..model.shot, district, pace }
    Postcard { ..model, shot, crag, score: if i == 0 { par - 1 } else { par } }
  }))

  tab = come_back(cards)
  open_contents(tab)
  expect tab.texts(css(".contents .count"))
    == by_name.map(it => "{it % 7} of {entries_in(it).size} matched")
  expect tab.count(css(".contents .stamp")) == 0
}
