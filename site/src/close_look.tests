// One postcard up close: its two ages, and going back to its view.
import test_tabs { becomes_true, css, role, wait }
import ./hiker { bearings, come_back, resting_view, score, set_out }
import ./land/district { District }
import ./rules/framing { Framing }
import ./rules/samples { far_off, first_view, postcard_of }
import ./rules/walk { trailhead }

with test_tabs

test "she returns to a postcard's very framing, and the album then shows both ages" {
  set_time_limit(5m)
  district = District(1)
  young = sight(district, trailhead(district))
  aged = sight(district, trailhead(district).after(10_000))
  expect young?.score() != aged?.score()
  tab = set_out()
  (spot, first) = (bearings(tab), score(tab))
  for key in ["p", "w", "left", "b"] { tab.press(key) }
  tab.click(css(".postcard"))
  expect tab.texts(css("figcaption")) == ["Today: {first} of 100"]
  tab.click("Return in 10,000 years")
  wait(4s)
  expect bearings(tab) == spot and tab.texts(css(".year")) == ["10,000 years later"]
  expect tab.texts(css(".history")) == [
    "{fate(district, trailhead(district), young, aged).news} The dotted line once scored {first}.",
  ]

  tab.press("b")
  tab.click(css(".postcard"))
  later = if aged is some(face) { "{face.score()} of 100" } else { "no face" }
  expect tab.texts(css("figcaption")) == ["Today: {first} of 100", "In 10,000 years: {later}"]
  expect tab.color_at(role(:img, "The view today"), 5.0, 5.0)
    != tab.color_at(role(:img, "The view in 10,000 years"), 5.0, 5.0)
  tab.click("Stand here again")
  expect score(tab) == first and tab.count(css(".year")) == 0
}

test "a postcard is saved as a picture, under its name" {
  set_time_limit(5m)
  tab = set_out()
  for key in ["p", "b"] { tab.press(key) }
  tab.click(css(".postcard"))
  tab.click("Save picture")
  expect becomes_true(10s, () => tab.downloads().size == 1)
  file = tab.downloads()[0]
  expect file.name == "The Old Man of Beacon Crag.png" and file.body[1..4] == "PNG"
  expect file.body.be32(16) == 1536 and file.body.be32(20) == 1320
}

test "standing at a postcard again restores its very framing and its score, from either age" {
  set_time_limit(5m)
  (shot, marks) = each((far_off, "59"), (far_off.after(0), "74"))
  tab = come_back([postcard_of(shot)], view: first_view(1).after(10_000 - shot.years))
  tab.press("b")
  tab.click(css(".postcard"))
  tab.click("Stand here again")
  expect resting_view(tab) == shot and score(tab) == marks
  expect tab.texts(css(".standing")) == ["Your album has this view, at {marks}."]
  expect tab.texts(css(".years")) == [if shot.years > 0 { "Today" } else { "10,000 years" }]
}

test "standing at a postcard again ends a glide, and the passing of the years" {
  set_time_limit(5m)
  shot = far_off.after(0)
  tab = come_back([postcard_of(shot)])
  tab.click("Walk to {District(1).crags[4].name}")
  tab.press("t")
  wait(300ms)
  tab.press("b")
  tab.click(css(".postcard"))
  tab.click("Stand here again")
  expect resting_view(tab) == shot
}

test "returning to a postcard's future goes to its own district, and tells how the face has aged" {
  set_time_limit(5m)
  tab = come_back([postcard_of(far_off.after(0))])
  tab.set_reduced_motion(true)
  tab.press("b")
  tab.click(css(".postcard"))
  tab.click("Return in 10,000 years")
  wait(500ms)
  expect resting_view(tab) == far_off and score(tab) == "59"
  tab.press("b")
  tab.click(css(".postcard"))
  expect tab.texts(css(".fate")) == ["The frost has been at its nose."]
}

test "a postcard of the far future shows both ages at once, though there's no face today" {
  set_time_limit(5m)
  skipper = Framing {
    district: 23,
    years: 10_000,
    pace: 1360,
    pan: 353_855,
    tilt: 2138,
    field: 8138,
  }

  tab = come_back([], view: skipper)
  for step in ["Take postcard", "Album 1", css(".postcard")] { tab.click(step) }
  expect tab.texts(css(".album h2")) == ["The Sleeping Skipper of Thunder Rigg"]
  expect tab.texts(css("figcaption")) == ["Today: no face", "In 10,000 years: 86 of 100"]
  expect not tab.is_visible("Return in 10,000 years")
}
