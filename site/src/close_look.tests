import test_tabs { becomes_true, css, role, wait }
import ./hiker { bearings, come_back, finder, resting_view, score, set_out }
import ./land/district { District }
import ./rules/framing { Framing }
import ./rules/samples { far_off, first_view, postcard_of, revisited }
import ./rules/walk { trailhead }

with test_tabs

test "she returns to a postcard's very framing, and the album then shows both ages" {
  set_time_limit(5m)
  district = District(1)
  young = sight(district, trailhead(district))
  aged = sight(district, trailhead(district).after(10_000))
  expect young?.score() != aged?.score()
  tab = set_out()
  (spot, first) = (bearings(tab), score(tab))
  for key in ["p", "w", "left", "b"] { tab.press(key) }
  tab.click(css(".postcard"))
  expect tab.texts(css("figcaption")) == ["Today: {first} of 100"]
  tab.click("Return in 10,000 years")
  wait(4s)
  expect bearings(tab) == spot and tab.texts(css(".year")) == ["10,000 years later"]
  expect tab.texts(css(".history")) == [
    "{fate(district, trailhead(district), young, aged).news} The dotted line once scored {first}.",
  ]

  tab.press("b")
  tab.click(css(".postcard"))
  later = if aged is some(face) { "{face.score()} of 100" } else { "no face" }
  expect tab.texts(css("figcaption")) == ["Today: {first} of 100", "In 10,000 years: {later}"]
  expect tab.color_at(role(:img, "The view today"), 5.0, 5.0)
    != tab.color_at(role(:img, "The view in 10,000 years"), 5.0, 5.0)
  tab.click("Stand here again")
  expect score(tab) == first and tab.count(css(".year")) == 0
}

test "the years can be turned back halfway, and no postcard is taken while they pass" {
  set_time_limit(5m)
  tab = set_out()
  first = score(tab)
  tab.click("10,000 years")
  wait(500ms)
  expect tab.count(css(".year")) == 1 and tab.is_disabled("Take postcard")
  tab.press("p")
  tab.click("Today")
  wait(1s)
  expect score(tab) == first and tab.count(css(".year")) == 0 and tab.is_visible("Album 0")
}

test "aiming the camera doesn't hold up the years" {
  set_time_limit(5m)
  tab = set_out()
  tab.press("t")
  tab.click(finder)
  wait(3300ms)
  expect tab.texts(css(".year")) == ["10,000 years later"] and bearings(tab).zoom != "1.0×"
}

test "a postcard is saved as a picture, under its name" {
  set_time_limit(5m)
  tab = set_out()
  for key in ["p", "b"] { tab.press(key) }
  tab.click(css(".postcard"))
  tab.click("Save picture")
  expect becomes_true(10s, () => tab.downloads().size == 1)
  file = tab.downloads()[0]
  expect file.name == "The Old Man of Beacon Crag.png" and file.body[1..4] == "PNG"
  expect file.body.be32(16) == 1536 and file.body.be32(20) == 1320
}

test "standing at a postcard again restores its very framing and its score, from either age" {
  set_time_limit(5m)
  (shot, marks) = each((far_off, "59"), (far_off.after(0), "74"))
  tab = come_back([postcard_of(shot)], view: first_view(1).after(10_000 - shot.years))
  tab.press("b")
  tab.click(css(".postcard"))
  tab.click("Stand here again")
  expect resting_view(tab) == shot and score(tab) == marks
  expect tab.texts(css(".standing")) == ["Your album has this view, at {marks}."]
  expect tab.texts(css(".years")) == [if shot.years > 0 { "Today" } else { "10,000 years" }]
}

test "standing at a postcard again ends a glide, and the passing of the years" {
  set_time_limit(5m)
  shot = far_off.after(0)
  tab = come_back([postcard_of(shot)])
  tab.click("Walk to {District(1).crags[4].name}")
  tab.press("t")
  wait(300ms)
  tab.press("b")
  tab.click(css(".postcard"))
  tab.click("Stand here again")
  expect resting_view(tab) == shot
}

test "returning to a postcard's future goes to its own district, and tells how the face has aged" {
  set_time_limit(5m)
  tab = come_back([postcard_of(far_off.after(0))])
  tab.set_reduced_motion(true)
  tab.press("b")
  tab.click(css(".postcard"))
  tab.click("Return in 10,000 years")
  wait(500ms)
  expect resting_view(tab) == far_off and score(tab) == "59"
  tab.press("b")
  tab.click(css(".postcard"))
  expect tab.texts(css(".fate")) == ["The frost has been at its nose."]
}

test "a postcard of the far future shows both ages at once, though there's no face today" {
  set_time_limit(5m)
  skipper = Framing {
    district: 23,
    years: 10_000,
    pace: 1360,
    pan: 353_855,
    tilt: 2138,
    field: 8138,
  }

  tab = come_back([], view: skipper)
  for step in ["Take postcard", "Album 1", css(".postcard")] { tab.click(step) }
  expect tab.texts(css(".album h2")) == ["The Sleeping Skipper of Thunder Rigg"]
  expect tab.texts(css("figcaption")) == ["Today: no face", "In 10,000 years: 86 of 100"]
  expect not tab.is_visible("Return in 10,000 years")
}

// What the readout and the album each say of a view, once she has come back to it.
fn news_of(shot: Framing) -> (Text, Text) {
  later = shot.after(10_000)
  taken = if sight(District(shot.district), shot) is none { later } else { shot }
  tab = come_back([revisited(postcard_of(taken))], view: later)
  history = tab.texts(css(".history"))[0].cut_text(" The dotted line").0
  tab.press("b")
  tab.click(css(".postcard"))
  (history, tab.texts(css(".fate"))[0])
}

test "the weather isn't blamed for a face that pines have hidden, or have laid bare" {
  set_time_limit(5m)

  // With no pines, the first of these would score 89 and then 76, and the second 85 and then 64.
  (shot, news) = each(
    (
      Framing { district: 17, years: 0, pace: 596, pan: 97_337, tilt: 6575, field: 28_234 },
      "Pines now stand in the way.",
    ),
    (
      Framing { district: 3, years: 0, pace: 396, pan: 227_501, tilt: 15_173, field: 28_002 },
      "Pines no longer stand in the way.",
    ),
  )

  expect news_of(shot) == (news, news)
}

test "the news about pines agrees with the two pictures" {
  set_time_limit(5m)

  // Each comment has the scores of today and later, and then the same with no pines.
  (district, pace, pan, tilt, field, news) = each(
    // No face and 86. 95 and 93.
    (23, 1360, 353_855, 2138, 8138, "Pines no longer stand in the way."),
    // 38 and 75. 90 and 80.
    (8, 560, 222_737, 4797, 8156, "Pines no longer stand in the way."),
    // 65 and no face. No face in either.
    (76, 1680, 5335, 6306, 9263, "The pines have changed, and the face is gone."),
    // 68 and 47. 80 and 47.
    (31, 1840, 79_610, 3326, 6559, "The pines have changed the view."),
    // No face and 47. No face in either.
    (22, 2240, 123_628, 11_382, 24_092, "The pines have changed the view."),
    // 75 and no face. 75 and 58.
    (1, 880, 288_140, 1673, 7227, "Pines now stand in the way."),
    // No face and 78. 87 and 78.
    (1, 0, 125_271, 2437, 9676, "Pines no longer stand in the way."),
  )

  expect news_of(Framing { district, years: 0, pace, pan, tilt, field }) == (news, news)
}

test "a face that has lasted isn't given up for gone because another now scores more" {
  set_time_limit(5m)
  shot = Framing { district: 2, years: 0, pace: 632, pan: 31_049, tilt: 12_361, field: 15_985 }
  news = "The face is still there, but the camera now prefers another."
  expect news_of(shot) == (news, news)
}

test "nor is it given up when the better face is higher up the same edge" {
  set_time_limit(5m)
  shot = Framing { district: 3, years: 0, pace: 148, pan: 30_280, tilt: 19_064, field: 33_742 }
  (hers, other) = (postcard_of(shot), postcard_of(shot.after(10_000)))
  expect (hers.name, hers.score) == ("The Shepherd of Rowan Crag", 52)
  expect (other.name, other.score) == ("The Bishop of Rowan Crag", 55)
  news = "The face is still there, but the camera now prefers another."
  expect news_of(shot) == (news, news)
}

test "a feature that has lost six marks is named, though the total has hardly changed" {
  set_time_limit(5m)
  (shot, scores, news) = each(
    (
      Framing { district: 50, years: 0, pace: 2322, pan: 167_953, tilt: 8119, field: 33_278 },
      (62, 60),
      "The frost has been at its nose.",
    ),
    (
      Framing { district: 14, years: 0, pace: 1652, pan: 273_497, tilt: 9444, field: 37_107 },
      (81, 79),
      "The rain has smoothed its brow.",
    ),
    // This one's chin loses only five.
    (
      Framing { district: 12, years: 0, pace: 1002, pan: 121_143, tilt: 19_026, field: 28_433 },
      (58, 58),
      "It has hardly aged a day.",
    ),
  )

  expect (postcard_of(shot).score, postcard_of(shot.after(10_000)).score) == scores
  expect news_of(shot) == (news, news)
}
