import ./framing { Framing }
import ./guidebook { entries_in }
import ./statues { portrait }

const old_man = Entry { district: 1, crag: 0, pace: 920, par: 87 }

// Postcards with different `side`s, from 0 to 11, never share a place.
fn card(side: Int, score: Int, crag: Int = 0, district: Int = 1, years: Int = 0) -> Postcard {
  shot = Framing { ..portrait, district, years, pace: side }
  Postcard { shot, crag, side: side * 30_000, gaze: :left, name: "The Fool", score }
}

test "an entry is matched at par and bettered above it, by any face, side or year" {
  (score, expected) = each((86, Progress.open), (87, :matched), (88, :bettered))
  album = Album.best_of([card(0, 50), card(each(1, 6), score, years: each(0, 10_000))])
  expect progress(old_man, album) == expected and best_for(old_man, album)?.score == score
}

test "a postcard of another crag, or of another district's, counts for nothing" {
  album = Album.best_of([card(0, 100, crag: 1), card(0, 100, district: 2)])
  expect progress(old_man, album) == :open and best_for(old_man, album) is none
}

test "her best is of the far future only if none of today is as good" {
  (today, later) = (card(0, 80), card(1, 80, years: 10_000))
  expect best_for(old_man, Album.best_of(each([today, later], [later, today]))) == today
  expect best_for(old_man, Album.best_of([card(0, 79), later])) == later
}

test "a tally counts each entry once, whether it's matched or bettered, and no unlisted crag" {
  cards = [
    card(0, 87),
    card(1, 99),
    card(0, 93, crag: 3),
    card(0, 82, crag: 6),
    card(0, 99, crag: 5),
  ]
  expect Tally(entries_in(1), Album.best_of(cards)).summary() == "2 of 9 matched"
}

test "a postcard promises only a step up" {
  (held, taken, expected) = each(
    (50, 86, none),
    (86, 87, some(Progress.matched)),
    (86, 88, some(:bettered)),
    (87, 87, none),
    (87, 88, some(:bettered)),
    (88, 87, none),
    (88, 99, none),
  )

  album = Album.best_of([card(0, held)])
  expect promise(old_man, album, card(each(0, 1), taken)) == expected
  expect promise(old_man, album, card(0, taken, crag: 1)) is none
}
