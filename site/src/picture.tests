// Every picture of a postcard has to be the view that she had when she took it.
import test_tabs { BrowserTab, TestColor, becomes_true, css, role }
import vectors { Vec2, vec2 }
import ./hiker { come_back, painted }
import ./png_reader { Bitmap, read_png }
import ./rules/camera { Sighting }
import ./rules/lens { Point }
import ./rules/postcard { Postcard }
import ./rules/samples { face_in, far_off, postcard_of, revisited }

with test_tabs

// What the viewfinder shows at a point of its frame.
data Sample { point: Point, color: TestColor }

// A grid over the frame, which keeps clear of the pencil.
fn view_from(shot: Framing) -> List<Sample> {
  tab = come_back([], view: shot, browser: "witness {shot.years}")
  cheek = face_in(shot).cheek()
  points = List.filled_by(49, i => vec2(F64(i % 7 - 3), F64(i / 7 - 3)) * 0.15)
  clear = points.filter(point => (point - cheek).length() > 0.3)
  samples = clear.map(point => Sample { point, color: painted(tab, point) })
  tab.close()
  samples
}

fn difference(a: TestColor, b: TestColor) -> Int {
  (a.r - b.r).abs() + (a.g - b.g).abs() + (a.b - b.b).abs()
}

// Where a point of the frame is on a picture, which is 480 by 360.
fn on_picture(point: Point) -> Vec2<F64> { vec2(240.0, 190.0) + point * 330.0 }

// The picture is at another scale, so a sample that's on the edge of a facet may differ.
fn shows(samples: [Sample], color_at: fn(Vec2<F64>) -> TestColor) -> Bool {
  alike = samples.count(it => difference(it.color, color_at(on_picture(it.point))) <= 12)
  samples.size >= 30 and alike >= samples.size - 3
}

fn has_pencil_on(seen: Sighting, color_at: fn(Vec2<F64>) -> TestColor) -> Bool {
  face = seen.likeness.face
  [face.brow, face.nose, face.chin].all(at => {
    [-1.0, 0.0, 1.0].any(aside => {
      color = color_at(on_picture(seen.point(at)) + vec2(aside, 0.0))
      difference(color, TestColor { r: 43, g: 36, b: 32 }) <= 90
    })
  })
}

// The dots have gaps between them, so this looks along the whole of the former nose.
fn has_dots_on(young: Sighting, color_at: fn(Vec2<F64>) -> TestColor) -> Bool {
  face = young.likeness.face
  List
    .filled_by(face.under_nose - face.bridge, i => on_picture(young.point(face.bridge + i)))
    .any(pixel => difference(color_at(pixel), TestColor { r: 210, g: 69, b: 42 }) <= 12)
}

fn canvas_color(tab: BrowserTab, target: Str, pixel: Vec2<F64>) -> TestColor {
  box = tab.bounding_box(target)
  tab.color_at(target, pixel.x * box.width / 480.0, pixel.y * box.height / 360.0)
}

test "the album's small picture is the view that she took, with its face sketched" {
  set_time_limit(5m)
  samples = view_from(far_off)
  tab = come_back([postcard_of(far_off)])
  tab.press("b")
  expect shows(samples, pixel => canvas_color(tab, css(".picture"), pixel))
  expect has_pencil_on(face_in(far_off), pixel => canvas_color(tab, css(".picture"), pixel))
}

test "a postcard's two large pictures are its view in each age, whichever it was taken in" {
  set_time_limit(5m)
  (today, later) = (far_off.after(0), far_off)
  tab = come_back([revisited(postcard_of(each(today, later)))])
  tab.press("b")
  tab.click(css(".postcard"))
  expect tab.texts(css("figcaption")) == ["Today: 74 of 100", "In 10,000 years: 59 of 100"]
  for (shot, label) in [(today, "The view today"), (later, "The view in 10,000 years")] {
    picture = role(:img, label)
    expect shows(view_from(shot), pixel => canvas_color(tab, picture, pixel))
    expect has_pencil_on(face_in(shot), pixel => canvas_color(tab, picture, pixel))
    tab.click(role(:switch))
    expect not has_pencil_on(face_in(shot), pixel => canvas_color(tab, picture, pixel))
    tab.click(role(:switch))
  }
}

// The postcard has to be open.
fn save_picture(tab: BrowserTab) -> Bitmap {
  count = tab.downloads().size
  tab.click("Save picture")
  expect becomes_true(10s, () => tab.downloads().size > count)
  read_png(tab.downloads()[count].body)
}

// A saved picture has a border of 16, and everything is three times the size.
fn saved_color(saved: Bitmap, pixel: Vec2<F64>) -> TestColor {
  at = (pixel + vec2(16.0, 16.0)) * 3.0
  saved.color_at(at.x.to_int_clamped(), at.y.to_int_clamped())
}

fn opened(card: Postcard, browser: Str = "tab") -> BrowserTab {
  tab = come_back([card], browser: browser)
  tab.press("b")
  tab.click(css(".postcard"))
  tab
}

test "the saved picture is the view in the year that she took it, with the pencil or without" {
  set_time_limit(5m)
  (shot, has_pencil) = each((far_off, true), (far_off.after(0), false))
  samples = view_from(shot)
  tab = opened(revisited(postcard_of(shot)))
  if not has_pencil { tab.click(role(:switch)) }
  saved = save_picture(tab)
  expect shows(samples, pixel => saved_color(saved, pixel))
  expect has_pencil_on(face_in(shot), pixel => saved_color(saved, pixel)) == has_pencil
  expect has_dots_on(face_in(shot.after(0)), pixel => saved_color(saved, pixel)) == has_pencil
}

// A claim in paint/prints.stet says what the words are.
test "the saved picture has the postcard's name under it, and its score under that" {
  set_time_limit(5m)
  card = postcard_of(far_off)
  saved = save_picture(opened(card))
  rescored = save_picture(opened(Postcard { ..card, score: 58 }, browser: "second"))
  renamed = save_picture(opened(Postcard { ..card, name: "Nobody" }, browser: "third"))
  bands = [(0, 1128), (1128, 1240), (1240, 1320)]
  expect bands.map(((top, end)) => saved.rows(top, end) == rescored.rows(top, end))
    == [true, true, false]
  expect bands.map(((top, end)) => saved.rows(top, end) == renamed.rows(top, end))
    == [true, false, true]
}
