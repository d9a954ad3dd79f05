// Helpers for the page's tests.
import json
import test_tabs { BrowserTab, css, open_blank_tab, open_tab, wait }
import ./land/district { District }
import ./rules/album { Album }
import ./rules/camera { sight }
import ./rules/framing { Framing }
import ./rules/guidebook { entries_in }
import ./rules/postcard { Postcard }

pub const finder = css(".viewfinder")

// This has nothing in common with the page's first view. Its face scores 74 today, and 59 by then.
pub const far_off = Framing {
  district: 2,
  years: 10_000,
  pace: 2360,
  pan: 259_864,
  tilt: 26_520,
  field: 35_907,
}

// Painting is slow in a test's browser, so the page gets few frames.
pub fn set_out() -> BrowserTab {
  tab = open_tab("/")
  tab.set_frame_rate(10)
  tab
}

// Opens the page as it was left on an earlier day, with these postcards and perhaps another view.
pub fn come_back(cards: [Postcard], view: Framing? = none, browser: Str = "tab") -> BrowserTab {
  var album = Album()
  for card in cards {
    if not album.offer(card, []) { panic("two of these postcards are alike") }
  }

  tab = open_blank_tab(browser: browser)
  tab.store(:local, "last rest", view.map(it => json.encode(it)))

  // A test can reach the album's area only once the page is open.
  tab.visit("/")
  tab.store(:unsent, "album", json.encode(album), is_heard: false)
  tab.reload()
  tab.set_frame_rate(10)
  tab
}

pub fn postcard_of(shot: Framing) -> Postcard {
  district = District(shot.district)
  Postcard(district, shot, sight(district, shot) else panic("no face"))
}

pub fn saved_cards(tab: BrowserTab) -> List<Postcard> {
  text = tab.stored(:unsent, "album") else return []
  json.try_decode<Album>(text)?.cards else panic("the album can't be read")
}

// The exact framing, which the page saves once she has stood still for a moment.
pub fn resting_view(tab: BrowserTab) -> Framing? {
  wait(1s)
  json.try_decode<Framing>(try tab.stored(:local, "last rest"))
}

pub data Bearings { pace: Int, pan: Int, tilt: Int, zoom: Text }

// Reads the line along the bottom of the frame.
pub fn bearings(tab: BrowserTab) -> Bearings {
  line = tab.texts(css(".bearings"))[0].replace("°", "")
  words = line.split(' ').list()
  numbers = words.filter_map(word => word.to_int())
  Bearings { pace: numbers[0], pan: numbers[1], tilt: numbers[2], zoom: words[words.size - 1] }
}

pub fn score(tab: BrowserTab) -> Text { tab.texts(css(".score strong"))[0] }

pub fn authors_view(number: Int, crag: Str) -> Framing {
  district = District(number)
  entry = entries_in(number).first_where(it => district.crags[it.crag].name == crag)
  (entry else panic("{crag} is unlisted")).shot(district)
}

pub fn tally(tab: BrowserTab) -> Text { tab.texts(css(".map .tally"))[0] }

pub fn state_on_map(tab: BrowserTab, crag: Str) -> Text? {
  tab.attribute("Walk to {crag}", "aria-description")
}
