// The camera's reading: the marks, the advice, and frames with no face.
import test_tabs { css, wait }
import ./hiker { bearings, come_back, finder, resting_view, saved_cards, score, set_out }
import ./land/district { District }
import ./rules/samples { face_in, first_view, witch_93 }

with test_tabs

test "the page shows the marks that the rules give, in a window of any size" {
  set_time_limit(5m)
  district = District(1)
  marks = face_in(first_view(1)).likeness.marks
  total = marks.brow + marks.nose + marks.lips + marks.chin + marks.framing
  tab = set_out()
  for (width, height) in [(1280, 800), (390, 700), (1900, 700)] {
    tab.resize(width, height)
    expect tab.texts(css(".readout h2")) == ["The Old Man of {district.crags[0].name}"]
    expect tab.texts(css(".score")) == ["{total} of 100"]
    expect tab.texts(css(".marks li")) == [
      "Brow {marks.brow}/20",
      "Nose {marks.nose}/20",
      "Lips {marks.lips}/20",
      "Chin {marks.chin}/20",
      "Framing {marks.framing}/20",
    ]
  }
}

test "following the advice to zoom in earns the marks for framing" {
  set_time_limit(5m)
  tab = set_out()
  expect tab.has_text(css(".advice"), "Zoom in")
  tab.click(finder)
  wait(1s)
  while tab.has_text(css(".advice"), "Zoom in") { tab.click("Zoom in") }
  expect tab.has_text(css(".advice"), "Well framed")
  expect tab.texts(css(".marks li"))[4] == "Framing 20/20"
}

test "the sky has no face and no score" {
  set_time_limit(5m)
  tab = set_out()
  for _ in 0..12 { tab.press("up") }
  expect tab.texts(css(".readout h2")) == ["No face in the frame"] and tab.count(css(".score")) == 0
}

test "a crag with no face is named, and gives no postcard in any year" {
  set_time_limit(5m)
  tab = set_out()
  tab.click("Walk to Raven Crag")
  wait(2s)
  expect bearings(tab).pace == 1212 and tab.texts(css(".readout h2")) == ["No face in Raven Crag"]
  expect tab.texts(css(".advice"))[0].starts_with("Not from here, at least.")
  tab.press("p")
  expect tab.is_visible("There's no face in the frame to take.")
  tab.press("t")
  wait(1s)
  tab.press("p")
  expect tab.is_visible("Wait for the years to settle.") and tab.count(css(".history")) == 0
  wait(3s)
  expect tab.texts(css(".history")) == ["There was no face here, and there's none now."]
  expect tab.is_visible("Album 0") and saved_cards(tab) == []
}

test "zooming in too far costs marks for framing, and then the face" {
  set_time_limit(5m)
  tab = come_back([], view: witch_93)
  for marks in ["97", "99", "98", "89"] {
    tab.press("e")
    expect score(tab) == marks
  }

  expect tab.texts(css(".marks li"))[4] == "Framing 16/20"
  expect tab.texts(css(".advice")) == ["Zoom out a little, to give the face some room."]
  tab.press("e")
  expect tab.texts(css(".readout h2")) == ["No face in Hob Edge"]
  for _ in 0..2 { tab.press("e") }
  expect bearings(tab).zoom == "13.3×" and tab.is_enabled("Zoom in")
  tab.press("e")
  expect bearings(tab).zoom == "15.0×" and tab.is_disabled("Zoom in")
}

// The page runs as JavaScript and this test as native code, so their floats have to agree too.
test "however she comes by a framing, the page shows the marks that the rules give it" {
  set_time_limit(5m)
  tab = come_back([], view: first_view(76))
  tab.set_reduced_motion(true)
  var faces = 0
  for control in [
    "Zoom in", "Walk on", "10,000 years", "Next district", "Zoom in", "Today", "Walk back",
  ] {
    tab.click(control)
    shot = resting_view(tab) else panic("nothing was saved")
    marks = sight(District(shot.district), shot)?.likeness.marks
    expected = if marks is some(it) {
      [it.brow, it.nose, it.lips, it.chin, it.framing].map(mark => "{mark}/20")
    } else {
      []
    }

    expect tab.texts(css(".marks .number")) == expected
    if marks is not none { faces += 1 }
  }

  expect faces >= 5
  expect resting_view(tab)?.district == 77 and tab.is_disabled("Next district")
}
