import ./camera { Gaze }
import ./framing { Framing }

// These are few and close together, so that postcards often tie, share a place or are the same.
type Step = Int where 0 <= it <= 3
data View { side: Step, aims_right: Bool, score: Step, is_revisited: Bool }

fn postcard(view: View) -> Postcard {
  side = view.side * 20_000
  pan = side + (if view.aims_right { 195_000 } else { 180_000 })
  Postcard {
    shot: Framing { district: 1, years: 0, pace: view.score, pan, tilt: 0, field: 40_000 },
    crag: 0,
    side,
    gaze: if view.aims_right { Gaze.right } else { Gaze.left },
    name: "The Old Man",
    score: view.score,
    is_revisited: view.is_revisited,
  }
}

fn card(side: Step, score: Step, is_revisited: Bool = false) -> Postcard {
  postcard(View { side, aims_right: false, score, is_revisited })
}

fn outcome(take album: Album, found: [Postcard], told: [Postcard]) -> (List<Postcard>, Int) {
  added = merge(edit album, found, told)
  (album.cards, added)
}

test "a copy isn't added, and is revisited if either was" {
  (hers, theirs) = (each(false, true), each(false, true))
  album = Album.best_of([card(0, 2, is_revisited: hers)])
  expect outcome(album, [card(0, 2, is_revisited: theirs)], album.cards)
    == ([card(0, 2, is_revisited: hers or theirs)], 0)
}

test "a like view has to beat hers, and then replaces it only if she was told" {
  album = Album.best_of([card(0, 2)])
  for score in [1, 2] {
    found = [card(1, score, is_revisited: true)]
    expect losses_to(album, found) == [] and outcome(album, found, album.cards) == ([card(0, 2)], 0)
  }

  better = [card(1, 3), card(3, 0)]
  expect losses_to(album, better) == [card(0, 2)]
  expect outcome(album, better, []) == ([card(0, 2), card(3, 0)], 1)
  expect outcome(album, better, [card(0, 2)]) == (better, 2)
}

test "a postcard gets its place if the one that outdid it is replaced, wherever it is in the file" {
  album = Album.best_of([card(1, 2), card(3, 0)])
  found = [card(2, 1), card(0, 3)]
  expect losses_to(album, found) == album.cards
  expect outcome(album, found, album.cards) == ([card(0, 3), card(2, 1)], 2)
}

fn are_alike(a: View, b: View) -> Bool {
  (a.side - b.side).abs() <= 1 and a.aims_right == b.aims_right
}

fn are_copies(a: View, b: View) -> Bool { a == View { ..b, is_revisited: a.is_revisited } }

fn model(hers: [View], theirs: [View], may_replace: Bool) -> (List<View>, Int) {
  var kept: List<View> = hers, added = 0
  for score in reverse 0..=3 {
    for view in theirs.filter(it => it.score == score) {
      if kept.any(it => are_alike(it, view) and (it.score >= score or not may_replace)) { continue }
      kept = kept.filter(it => not are_alike(it, view)) + [view]
      added += 1
    }
  }

  for edit view in kept {
    if theirs.any(it => are_copies(it, view) and it.is_revisited) { view.is_revisited = true }
  }

  (kept, added)
}

test "merging agrees with a plain model, and a second time changes nothing" (
  taken: List<View>,
  theirs: List<View>,
  agrees: Bool,
) {
  (hers, _) = model([], taken, false)
  (album, found) = (Album.best_of(hers.map(postcard)), theirs.map(postcard))
  (kept, added) = model(hers, theirs, agrees)
  named = losses_to(album, found)
  var after = album
  expect merge(edit after, found, if agrees { named } else { [] }) == added
  expect after.cards == kept.map(postcard)
  if agrees {
    expect named == hers.filter(view => not kept.any(it => are_copies(it, view))).map(postcard)
    expect losses_to(after, found) == []
  }

  expect outcome(after, found, []) == (after.cards, 0)
}
