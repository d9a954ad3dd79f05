// What the reading and the album say has become of a face, in ten thousand years.
import test_tabs { css }
import ./hiker { come_back }
import ./land/district { District }
import ./rules/camera { sight }
import ./rules/framing { Framing }
import ./rules/samples { postcard_of, revisited }

with test_tabs

// What the readout and the album each say of a view, once she has come back to it.
fn news_of(shot: Framing) -> (Text, Text) {
  later = shot.after(10_000)
  taken = if sight(District(shot.district), shot) is none { later } else { shot }
  tab = come_back([revisited(postcard_of(taken))], view: later)
  history = tab.texts(css(".history"))[0].cut_text(" The dotted line").0
  tab.press("b")
  tab.click(css(".postcard"))
  (history, tab.texts(css(".fate"))[0])
}

test "the weather isn't blamed for a face that pines have hidden, or have laid bare" {
  set_time_limit(5m)

  // With no pines, the first of these would score 89 and then 76, and the second 85 and then 64.
  (shot, news) = each(
    (
      Framing { district: 17, years: 0, pace: 596, pan: 97_337, tilt: 6575, field: 28_234 },
      "Pines now stand in the way.",
    ),
    (
      Framing { district: 3, years: 0, pace: 396, pan: 227_501, tilt: 15_173, field: 28_002 },
      "Pines no longer stand in the way.",
    ),
  )

  expect news_of(shot) == (news, news)
}

test "the news about pines agrees with the two pictures" {
  set_time_limit(5m)

  // Each comment has the scores of today and later, and then the same with no pines.
  (district, pace, pan, tilt, field, news) = each(
    // No face and 86. 95 and 93.
    (23, 1360, 353_855, 2138, 8138, "Pines no longer stand in the way."),
    // 38 and 75. 90 and 80.
    (8, 560, 222_737, 4797, 8156, "Pines no longer stand in the way."),
    // 65 and no face. No face in either.
    (76, 1680, 5335, 6306, 9263, "The pines have changed, and the face is gone."),
    // 68 and 47. 80 and 47.
    (31, 1840, 79_610, 3326, 6559, "The pines have changed the view."),
    // No face and 47. No face in either.
    (22, 2240, 123_628, 11_382, 24_092, "The pines have changed the view."),
    // 75 and no face. 75 and 58.
    (1, 880, 288_140, 1673, 7227, "Pines now stand in the way."),
    // No face and 78. 87 and 78.
    (1, 0, 125_271, 2437, 9676, "Pines no longer stand in the way."),
  )

  expect news_of(Framing { district, years: 0, pace, pan, tilt, field }) == (news, news)
}

test "a face that has lasted isn't given up for gone because another now scores more" {
  set_time_limit(5m)
  shot = Framing { district: 2, years: 0, pace: 632, pan: 31_049, tilt: 12_361, field: 15_985 }
  news = "The face is still there, but the camera now prefers another."
  expect news_of(shot) == (news, news)
}

test "nor is it given up when the better face is higher up the same edge" {
  set_time_limit(5m)
  shot = Framing { district: 3, years: 0, pace: 148, pan: 30_280, tilt: 19_064, field: 33_742 }
  (hers, other) = (postcard_of(shot), postcard_of(shot.after(10_000)))
  expect (hers.name, hers.score) == ("The Shepherd of Rowan Crag", 52)
  expect (other.name, other.score) == ("The Bishop of Rowan Crag", 55)
  news = "The face is still there, but the camera now prefers another."
  expect news_of(shot) == (news, news)
}

test "a feature that has lost six marks is named, though the total has hardly changed" {
  set_time_limit(5m)
  (shot, scores, news) = each(
    (
      Framing { district: 50, years: 0, pace: 2322, pan: 167_953, tilt: 8119, field: 33_278 },
      (62, 60),
      "The frost has been at its nose.",
    ),
    (
      Framing { district: 14, years: 0, pace: 1652, pan: 273_497, tilt: 9444, field: 37_107 },
      (81, 79),
      "The rain has smoothed its brow.",
    ),
    // This one's chin loses only five.
    (
      Framing { district: 12, years: 0, pace: 1002, pan: 121_143, tilt: 19_026, field: 28_433 },
      (58, 58),
      "It has hardly aged a day.",
    ),
  )

  expect (postcard_of(shot).score, postcard_of(shot.after(10_000)).score) == scores
  expect news_of(shot) == (news, news)
}
