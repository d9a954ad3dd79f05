// Helpers for the page's tests.
import json
import test_tabs { BrowserTab, css, open_blank_tab, open_tab, wait }
import ./rules/album { Album }
import ./rules/framing { Framing }
import ./rules/postcard { Postcard }

pub const finder = css(".viewfinder")

// Painting is slow in a test's browser, so the page gets few frames.
pub fn set_out() -> BrowserTab {
  tab = open_tab("/")
  tab.set_frame_rate(10)
  tab
}

// Opens the page as it was left on an earlier day, with these postcards and perhaps another view.
pub fn come_back(cards: [Postcard], view: Framing? = none, browser: Str = "tab") -> BrowserTab {
  var album = Album()
  for card in cards {
    if not album.offer(card, []) { panic("two of these postcards are alike") }
  }

  tab = open_blank_tab(browser: browser)
  tab.store(:local, "last rest", view.map(it => json.encode(it)))

  // A test can reach the album's area only once the page is open.
  tab.visit("/")
  tab.store(:unsent, "album", json.encode(album), is_heard: false)
  tab.reload()
  tab.set_frame_rate(10)
  tab
}

pub fn saved_cards(tab: BrowserTab) -> List<Postcard> {
  text = tab.stored(:unsent, "album") else return []
  json.try_decode<Album>(text)?.cards else panic("the album can't be read")
}

// The exact framing, which the page saves once she has stood still for a moment.
pub fn resting_view(tab: BrowserTab) -> Framing? {
  wait(1s)
  json.try_decode<Framing>(try tab.stored(:local, "last rest"))
}

pub data Bearings { pace: Int, pan: Int, tilt: Int, zoom: Text }

// Reads the line along the bottom of the frame.
pub fn bearings(tab: BrowserTab) -> Bearings {
  line = tab.texts(css(".bearings"))[0].replace("°", "")
  words = line.split(' ').list()
  numbers = words.filter_map(word => word.to_int())
  Bearings { pace: numbers[0], pan: numbers[1], tilt: numbers[2], zoom: words[words.size - 1] }
}

pub fn score(tab: BrowserTab) -> Text { tab.texts(css(".score strong"))[0] }

pub fn tally(tab: BrowserTab) -> Text { tab.texts(css(".map .tally"))[0] }

pub fn state_on_map(tab: BrowserTab, crag: Str) -> Text? {
  tab.attribute("Walk to {crag}", "aria-description")
}
