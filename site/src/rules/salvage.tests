import ./camera { Gaze }
import ./framing { Framing }
import ./samples { as_older, postcard_of, squire_53, viking_69, viking_75 }

fn album_around(raw_cards: [Text]) -> Text { "\{\"cards\":[{raw_cards.join(",")}]}" }

// These are few and close together, so that postcards often tie and often share a place.
type Step = Int where 0 <= it <= 3
data View { side: Step, aim: Step, gaze: Gaze, score: Step, is_damaged: Bool }

fn postcard(view: View, pace: Int) -> Postcard {
  side = view.side * 20_000
  pan = side + 180_000 + view.aim * 6000
  Postcard {
    shot: Framing { district: 1, years: 0, pace, pan, tilt: 0, field: 40_000 },
    crag: 0,
    side,
    gaze: view.gaze,
    name: "The Old Man",
    score: view.score,
  }
}

fn are_alike(a: View, b: View) -> Bool {
  (a.side - b.side).abs() <= 1 and (a.gaze == b.gaze or (a.aim - b.aim).abs() <= 1)
}

test "salvage agrees with picking the best that's left, one at a time" (views: List<View>) {
  var chosen = List<Int>()
  for score in reverse 0..=3 {
    for i, view in views {
      is_crowded_out = chosen.any(j => are_alike(views[j], view))
      if view.score == score and not view.is_damaged and not is_crowded_out { chosen.push(i) }
    }
  }

  var texts = List<Text>()
  for i, view in views {
    text = json.encode(postcard(view, i))
    texts.push(if view.is_damaged { text.replace("\"score\":", "\"score\":16000") } else { text })
  }

  found = salvage(album_around(texts)) else panic("it's a list")
  expect found.album.cards == chosen.map(i => postcard(views[i], i))
  expect found.left_out == views.size - chosen.size
}

const plain = postcard(View { side: 0, aim: 0, gaze: :left, score: 1, is_damaged: false }, 0)

test "whatever is wrong with one postcard, the others are kept" {
  good = json.encode(plain)
  bad = each(
    "null",
    "7",
    "[[]]",
    "\{}",
    good.replace("left", "sideways"),
    good.replace("\"crag\":0", "\"crag\":0,\"crag\":1"),
    good.replace("\"crag\":0", "\"crag\":1e999"),
  )

  found = salvage(album_around([bad, good, bad])) else panic("it's a list")
  expect found.album.cards == [plain] and found.left_out == 2
}

test "text that isn't a list of postcards isn't salvaged" {
  whole = album_around([json.encode(plain)])
  expect salvage(whole)?.left_out == 0
  expect salvage(each("", "[]", "\{}", `{"cards":7}`, whole.first_bytes(whole.size - 1))) is none
}

test "two faces that were saved with no gaze are told apart before either is left out" {
  cards = [squire_53, viking_75, viking_69].map(it => postcard_of(it))
  found = salvage(album_around(cards.map(it => json.encode(as_older(it)))))
  expect found?.album.cards == [cards[1], cards[0]] and found?.left_out == 1
}
