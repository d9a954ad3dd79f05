// Helpers for the page's tests.
import test_tabs { BrowserTab, css, open_tab }

pub const finder = css(".viewfinder")

// Painting is slow in a test's browser, so the page gets few frames.
pub fn set_out() -> BrowserTab {
  tab = open_tab("/")
  tab.set_frame_rate(10)
  tab
}

pub data Bearings { pace: Int, pan: Int, tilt: Int, zoom: Text }

// Reads the line along the bottom of the frame.
pub fn bearings(tab: BrowserTab) -> Bearings {
  line = tab.texts(css(".bearings"))[0].replace("°", "")
  words = line.split(' ').list()
  numbers = words.filter_map(word => word.to_int())
  Bearings { pace: numbers[0], pan: numbers[1], tilt: numbers[2], zoom: words[words.size - 1] }
}

pub fn score(tab: BrowserTab) -> Text { tab.texts(css(".score strong"))[0] }
