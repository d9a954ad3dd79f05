import json
import ../land/district { District }
import ../land/trail { Pace, paces }
import ./camera { Gaze }
import ./gazes { find_gazes }
import ./samples { as_older, face_in, first_postcard, old_man_86, revisited }
import ./statues { portrait }
import ./walk { trailhead }

fn card(degrees: Int, score: Int, crag: Int = 0, district: Int = 1) -> Postcard {
  shot = Framing { ..portrait, district, pace: degrees }
  Postcard { shot, crag, side: degrees * degree, gaze: :right, name: "The Old Man", score }
}

fn album_of(cards: [Postcard]) -> Album {
  var album = Album()
  for offered in cards { _ = album.offer(offered, album.standing(offered).losses()) }
  album
}

fn scores(cards: [Postcard]) -> List<Int> { album_of(cards).cards.map(it => Int(it.score)) }

test "the best of several like views is kept, and the first wins a tie" {
  expect album_of([card(10, 50), card(35, 70), card(30, 60), card(40, 70)]).cards == [card(35, 70)]
}

test "views on either side of north are alike" {
  expect scores([card(350, 50), card(15, 60)]) == [60]
}

test "another side, another crag and another district each get a place" {
  expect scores([card(10, 50), card(36, 51), card(10, 52, crag: 1), card(10, 53, district: 2)])
    == [50, 51, 52, 53]
}

test "a view between two postcards has to beat them both" {
  expect scores([card(0, 50), card(40, 70), card(20, 60)]) == [50, 70]
  expect scores([card(0, 50), card(40, 70), card(20, 71)]) == [71]
}

test "an album reads back, unless someone has written a view into it twice" {
  album = album_of([card(0, 50), card(90, 70)])
  expect json.try_decode<Album>(json.encode(album)) == album
  expect json.try_decode<Album>(json.encode(album).replace("90000", "9000")) is none
}

test "ten paces anywhere on the trail don't make a new view" (pace: Pace) {
  district = District(1)
  here = Framing { ..trailhead(district), pace }
  there = Framing { ..here, pace: (pace + 10) % paces, years: 10_000 }.zoomed(2.0)
  seen = face_in(old_man_86)
  expect share_a_place(Postcard(district, here, seen), Postcard(district, there, seen))
}

test "only the postcard that she returns to is marked" {
  var album = album_of([card(0, 50, district: 3), card(90, 70), card(180, 60)])
  album.mark_revisited(card(90, 70).shot)
  expect album.cards.map(it => it.is_revisited) == [false, true, false]
  expect album.districts() == [1, 3]
}

test "the album says beforehand what a postcard would do" {
  album = album_of([card(0, 50), card(40, 70), card(200, 90)])
  expect album.standing(card(100, 10)) == :new_view
  expect album.standing(card(340, 51)) == :replaces_one(card(0, 50))
  expect album.standing(card(340, 50)) == :outdone(50)
  expect album.standing(card(20, 60)) == :outdone(70)
  expect album.standing(card(20, 71)) == :costly([card(0, 50), card(40, 70)])
}

test "only the postcards that were named may go, even if another has the same score" {
  (west, east, between) = (card(0, 50), card(40, 50), card(20, 71))
  var album = album_of([west, east])
  expect not album.offer(between, [west]) and not album.offer(between, [west, card(41, 50)])
  expect album.cards == [west, east]
  album.mark_revisited(east.shot)
  expect album.offer(between, [west, east]) and album.cards == [between]
}

test "an album that the page has saved can still be read" {
  sample = `{"cards":[{"shot":{"district":1,"years":0,"pace":222,"pan":178731,"tilt":19000,"field":60000},"crag":0,"side":358731,"name":"The Old Man of Beacon Crag","score":71,"is_revisited":true}]}`
  taken = revisited(first_postcard(1))
  album = json.try_decode<Album>(sample) else panic("it can't be read")
  expect album.cards == [as_older(taken)]
  expect album.with_gazes(find_gazes(album.cards, [2])) == album
  expect album.with_gazes(find_gazes(album.cards, [1])).cards == [taken]
}

// A view from `degrees` round the rock, with the camera pointed `aim` to the right of it.
fn aimed(degrees: Int, gaze: Gaze, aim: Int, field: Int = 40_000) -> Postcard {
  plain = card(degrees, 50)
  Postcard { ..plain, gaze, shot: plain.shot.aimed(plain.side + 180_000 + aim, 0, field) }
}

test "two faces get two places only if they look different ways and the aims are well apart" {
  (one, other) = (Gaze.all[each(0..4)], Gaze.all[each(0..4)])

  // These have the camera, and then the hiker, on either side of north.
  (here, there) = each((90, 90), (90, 115), (175, 185), (355, 5))
  for (gap, is_apart) in [
    (0, false), (10_000, false), (10_001, true), (-10_000, false), (-10_001, true),
  ] {
    (wide, narrow) = (aimed(here, one, -3000), aimed(there, other, gap - 3000, field: 4000))
    places = if is_apart and one != other { 2 } else { 1 }
    expect scores([wide, narrow]).size == places and scores([narrow, wide]).size == places
  }
}

test "one wide view can share a place with a face that looks each way" {
  faces = Gaze.all.map(gaze => aimed(90, gaze, Int(gaze) * 2000, field: 4000))
  expect album_of(faces).standing(Postcard { ..aimed(90, :left, 0), score: 51 }) == :costly(faces)
}
