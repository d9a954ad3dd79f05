// The album, in which nearly identical views of one rock share a place.
import json { Json }
import ../land/district { DistrictNumber }
import ./framing { Framing, degree, full_turn, short_way }
import ./gazes { Gazes }
import ./marks { Score }
import ./postcard { Postcard, districts_of }

const same_side = 25 * degree

// Two views are nearly identical if they see one rock from within 25 degrees, going either way
// round, unless they're pictures of different faces. Tilt, year and name make no difference.
pub spec fn nearly_identical(a: Postcard, b: Postcard) -> Bool {
  a.shot.district == b.shot.district
    and a.crag == b.crag
    and (any turns in -1..=1 { -25_000 <= a.side - b.side + turns * 360_000 <= 25_000 })
    and not (look_different_ways(a, b) and aims_differ(a, b))
}

spec fn look_different_ways(a: Postcard, b: Postcard) -> Bool {
  a.gaze is some(one) and b.gaze is some(other) and one != other
}

// A nudge that makes the camera pick another face is still the same picture.
spec fn aims_differ(a: Postcard, b: Postcard) -> Bool {
  gap = (a.shot.pan - a.side).floor_mod(360_000) - (b.shot.pan - b.side).floor_mod(360_000)
  4 * gap.abs() > a.shot.field and 4 * gap.abs() > b.shot.field
}

fn share_a_place(a: Postcard, b: Postcard) -> Bool {
  claim result == nearly_identical(a, b)

  if a.shot.district != b.shot.district or a.crag != b.crag { return false }
  gap = (Int(a.side) - b.side).abs()
  if min(gap, full_turn - gap) > same_side { return false }
  if a.gaze is none or b.gaze is none or a.gaze == b.gaze { return true }
  4 * (a.aim() - b.aim()).abs() <= max(a.shot.field, b.shot.field)
}

// With a rock in front of her, a nudge never earns a second place, whichever face it picks.
pub proof fn a_nudge_is_the_same_picture(card: Postcard, nudged: Postcard) {
  require card.shot.district == nudged.shot.district and card.crag == nudged.crag
  require card.side == nudged.side and card.aim().abs() <= 90 * degree
  require 4 * short_way(card.shot.pan, nudged.shot.pan, full_turn).abs() <= card.shot.field
  claim share_a_place(card, nudged) and share_a_place(nudged, card)
}

pub type Album { pub readonly cards: List<Postcard> }
  // allow(slow-guard): Postcards are taken by hand, so there are a few hundred at most.
  claim every later in 0..@cards.size {
    every earlier in 0..later { not share_a_place(@cards[earlier], @cards[later]) }
  }

pub Album is Json

pub fn Album.new() -> Album { Album { cards: [] } }

// Takes postcards best first, the earlier on a tie, and leaves out any that's like one it has kept.
pub fn Album.best_of(found: [Postcard]) -> Album {
  claim every kept in result.cards { found.has(kept) }

  // A postcard is left out only for one of the same view that's at least as good.
  claim every card in found {
    any kept in result.cards {
      kept == card or (nearly_identical(kept, card) and kept.score >= card.score)
    }
  }

  var album = Album()
  ranked = found.sorted_by(it => 100 - it.score)
  for at, card in ranked {
    invariant every kept in album.cards { ranked[..at].has(kept) }
    invariant every earlier in ranked[..at] {
      any kept in album.cards {
        kept == earlier or (nearly_identical(kept, earlier) and kept.score >= earlier.score)
      }
    }

    _ = album.offer(card, [])
  }

  album
}

// The districts in which some of these postcards would have to share a place.
pub fn crowded_districts(cards: [Postcard]) -> List<DistrictNumber> {
  crowded = cards.filter(card => cards.count(other => share_a_place(other, card)) > 1)
  districts_of(crowded)
}

// Gives each older postcard the gaze that was found for it, so that it can be compared.
pub fn Album.with_gazes(self, gazes: Gazes) -> Album {
  claim result.cards.size == @cards.size
  claim every i, card in @cards {
    result.cards[i] == Postcard { ..card, gaze: result.cards[i].gaze }
      and (card.gaze is none or result.cards[i].gaze == card.gaze)
  }

  Album { cards: @cards.map(card => gazes.fill_in(card)) }
}

// The postcards that a new one has to beat.
fn Album.rivals(self, card: Postcard) -> List<Postcard> {
  claim result == @cards.filter(other => nearly_identical(other, card))

  @cards.filter(other => share_a_place(other, card))
}

// What offering a postcard would do. It's `costly` to replace several, or a face that looks another
// way, so the shutter asks first.
pub type Standing =
  | new_view
  | outdone(by: Score)
  | replaces_one(rival: Postcard)
  | costly(rivals: List<Postcard>)

// The postcards that would go.
pub fn Standing.losses(self) -> List<Postcard> {
  match self {
    :new_view | :outdone(_) => []
    :replaces_one(rival) => [rival]
    :costly(rivals) => rivals
  }
}

pub fn Album.standing(self, card: Postcard) -> Standing {
  spec alike = @cards.filter(other => nearly_identical(other, card))

  claim (result == :new_view) == every other in @cards { not nearly_identical(other, card) }
  claim match result {
    :new_view => true
    :outdone(best) => best >= card.score
      and (any other in alike { other.score == best })
      and every other in alike { other.score <= best }
    :replaces_one(rival) => alike == [rival] and rival.gaze == card.gaze
    :costly(rivals) =>
      rivals == alike and (rivals.size > 1 or any it in rivals { it.gaze != card.gaze })
  }

  claim every lost in result.losses() { lost.score < card.score }

  rivals = @rivals(card)
  best = rivals.max_by(it => it.score)?.score else return :new_view
  if best >= card.score { return :outdone(best) }
  if rivals is [rival] and rival.gaze == card.gaze { :replaces_one(rival) } else { :costly(rivals) }
}

// A postcard is known by its framing, which stays the same if it's revisited meanwhile.
pub fn is_among(card: Postcard, cards: [Postcard]) -> Bool { cards.any(it => it.shot == card.shot) }

// Keeps a postcard in place of its rivals, if it beats them all and she was `told` that each would
// go. It says whether it did.
pub fn Album.offer(edit self, card: Postcard, told: [Postcard]) -> Bool {
  spec forecast = (old self).standing(card)

  claim result == every other in old @cards {
    if nearly_identical(other, card) { other.score < card.score and is_among(other, told) }
  }

  claim if result { @cards.has(card) } else { identical(self, old self) }
  claim every kept in @cards { kept == card or (old @cards).has(kept) }

  // Taking a picture never costs her a postcard, except for a better one of the same view.
  claim every other in old @cards {
    @cards.has(other) or (result and nearly_identical(other, card) and card.score > other.score)
  }

  // Nor does she lose one that wasn't named to her.
  claim every other in old @cards {
    @cards.has(other) or any it in told { it.shot == other.shot }
  }

  // It does just what was forecast.
  claim if told == forecast.losses() { result == (forecast is not :outdone(_)) }
  claim if result { @cards.size == old @cards.size + 1 - forecast.losses().size }

  if @rivals(card).any(rival => rival.score >= card.score or not is_among(rival, told)) {
    return false
  }

  @cards.retain(other => not share_a_place(other, card))
  prove @cards.size + (old self).rivals(card).size == old @cards.size
  @cards.push(card)
  true
}

pub fn Album.remove(edit self, shot: Framing) {
  claim @cards == (old @cards).filter(card => card.shot != shot)

  @cards.retain(card => card.shot != shot)
}

pub fn Album.mark_revisited(edit self, shot: Framing) {
  claim @cards.size == old @cards.size
  claim every i, card in old @cards {
    @cards[i] == card
      or (card.shot == shot and @cards[i] == Postcard { ..card, is_revisited: true })
  }

  claim if any card in old @cards { card.shot == shot } {
    any card in @cards { card.shot == shot and card.is_revisited }
  }

  if @cards.find_where(card => card.shot == shot) is some(at) { @cards[at].is_revisited = true }
}

// Marks each postcard that has a revisited copy among these.
pub fn Album.mark_revisited_as_in(edit self, copies: [Postcard]) {
  claim @cards.size == old @cards.size
  claim every i, card in old @cards {
    @cards[i] == Postcard { ..card, is_revisited: @cards[i].is_revisited }
      and @cards[i].is_revisited
        == (card.is_revisited or any it in copies { it.shot == card.shot and it.is_revisited })
  }

  @cards = @cards.map(card => Postcard {
    ..card,
    is_revisited: card.is_revisited or copies.any(it => it.shot == card.shot and it.is_revisited),
  })
}

pub fn Album.districts(self) -> List<DistrictNumber> {
  // Every postcard has a page to be found on.
  claim every number: DistrictNumber {
    result.has(number) == any card in @cards { card.shot.district == number }
  }

  var numbers = List<DistrictNumber>()
  for card in @cards {
    if not numbers.has(card.shot.district) { numbers.push(card.shot.district) }
  }

  numbers.sorted()
}

// One district's postcards, best first.
pub fn Album.page(self, district: DistrictNumber) -> List<Postcard> {
  claim is_permutation(result, @cards.filter(card => card.shot.district == district))
  claim every i in 1..result.size { result[i - 1].score >= result[i].score }

  @cards.filter(card => card.shot.district == district).sorted_by(card => 100 - card.score)
}
