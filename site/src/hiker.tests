// Helpers for the page's tests.
import json
import test_tabs { BrowserTab, TabStorageArea, TestColor, css, open_blank_tab, open_tab, wait }
import vectors { Vec2, vec2 }
import ./rules/album { Album }
import ./rules/album_file { pack }
import ./rules/framing { Framing }
import ./rules/lens { Point }
import ./rules/postcard { Postcard }

pub const finder = css(".viewfinder")

// A test's window is 1280 by 800. The frame is in its middle, and style.css makes that 68% as high.
const frame_middle = vec2(640.0, 400.0)
const frame_side = 544.0

// Where a point of the frame is on the viewfinder's canvases.
pub fn pixel_at(point: Point) -> Vec2<F64> { frame_middle + point * frame_side }

// The landscape's color at a point of the frame.
pub fn painted(tab: BrowserTab, point: Point) -> TestColor {
  pixel = pixel_at(point)
  tab.color_at(css("#landscape"), pixel.x, pixel.y)
}

// Painting is slow in a test's browser, so the page gets few frames.
pub fn set_out() -> BrowserTab {
  tab = open_tab("/")
  tab.set_frame_rate(10)
  tab
}

// Opens the page as it was left on an earlier day, with these postcards and perhaps another view.
pub fn come_back(cards: [Postcard], view: Framing? = none, browser: Str = "tab") -> BrowserTab {
  if json.try_decode<Album>(album_text(cards)) is none { panic("two of these postcards are alike") }
  tab = open_blank_tab(browser: browser)
  tab.store(:local, "last rest", view.map(it => json.encode(it)))

  // A test can reach the album's area only once the page is open.
  tab.visit("/")
  save_elsewhere(tab, cards, is_heard: false)
  tab.reload()
  tab.set_frame_rate(10)
  tab
}

// A saved album's text, whether or not these postcards belong in one.
pub fn album_text(cards: [Postcard]) -> Text { "\{\"cards\":{json.encode(cards.list())}}" }

// Saves an album as another tab would. This tab is told, unless it has missed the news.
pub fn save_elsewhere(tab: BrowserTab, cards: [Postcard], is_heard: Bool = true) {
  tab.store(:unsent, "album", album_text(cards), is_heard: is_heard)
}

pub fn saved_cards(tab: BrowserTab) -> List<Postcard> {
  text = tab.stored(:unsent, "album") else return []
  json.try_decode<Album>(text)?.cards else panic("the album can't be read")
}

// The exact framing, which the page saves once she has stood still for a moment.
pub fn resting_view(tab: BrowserTab) -> Framing? {
  wait(1s)
  json.try_decode<Framing>(try tab.stored(:local, "last rest"))
}

pub data Bearings { pace: Int, pan: Int, tilt: Int, zoom: Text }

// Reads the line along the bottom of the frame.
pub fn bearings(tab: BrowserTab) -> Bearings {
  line = tab.texts(css(".bearings"))[0].replace("°", "")
  words = line.split(' ').list()
  numbers = words.filter_map(word => word.to_int())
  Bearings { pace: numbers[0], pan: numbers[1], tilt: numbers[2], zoom: words[words.size - 1] }
}

pub fn score(tab: BrowserTab) -> Text { tab.texts(css(".score strong"))[0] }

pub fn tally(tab: BrowserTab) -> Text { tab.texts(css(".map .tally"))[0] }

pub fn state_on_map(tab: BrowserTab, crag: Str) -> Text? {
  tab.attribute("Walk to {crag}", "aria-description")
}

// It goes by keyboard, since a message may lie over the buttons.
pub fn show_me(tab: BrowserTab, crag: Str) {
  for step in ["Guidebook", "Show me {crag}"] { tab.press_in(step, "enter") }
}

// Gives the score and the name of each postcard on the page that it opens at.
pub fn open_album(tab: BrowserTab) -> List<Text> {
  tab.press("b")
  tab.texts(css(".postcard"))
}

// The saved postcards of Curlew Pike, as in "The Squire, 42".
pub fn curlew_faces(tab: BrowserTab) -> List<Text> {
  saved_cards(tab).map(it => "{it.name.replace(" of Curlew Pike", "")}, {it.score}").sorted()
}

// Takes down each message, and gives its words.
pub fn messages(tab: BrowserTab) -> List<Text> {
  words = tab.texts(css(".toast")).map(it => it.replace(" ×", ""))
  for _ in words {
    tab.press_in(css(".toast:first-of-type [aria-label=Dismiss]"), "enter")
  }

  words
}

pub fn file_of(cards: [Postcard]) -> Text { pack(Album.best_of(cards)) }

// The album has to be open.
pub fn start_file(tab: BrowserTab, contents: [u8], name: Str = "album.txt") {
  tab.add_file(name, "text/plain", contents)
  tab.type(css("input[type=file]"), name)
}

// Waits for the file's question or its count. A test's worker takes 10 ms.
pub fn choose_file(tab: BrowserTab, contents: [u8]) {
  start_file(tab, contents)
  wait(100ms)
}

pub fn add_from_file(tab: BrowserTab, contents: [u8]) -> List<Text> {
  choose_file(tab, contents)
  messages(tab)
}

pub fn question(tab: BrowserTab) -> List<Text> { tab.texts(css(".confirm h2, .confirm p")) }

// The rest is a worker's job too.
pub fn replace_hers(tab: BrowserTab) {
  tab.click("Replace")
  wait(100ms)
}

// Opens the page with this text in place of an album.
pub fn come_back_to_text(text: Str, view: Framing, area: TabStorageArea = :unsent) -> BrowserTab {
  tab = come_back([], view: view)
  tab.store(:unsent, "album", none)
  tab.store(area, "album", text, is_heard: false)
  tab.reload()
  tab
}

pub fn follow(tab: BrowserTab, crag: Str) {
  tab.press("g")
  tab.click("Follow {crag}")
}
