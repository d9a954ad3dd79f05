// How an album measures up to the guidebook. None of this is saved, so it follows the album.
import ./album { Album }
import ./gazes { find_gazes }
import ./guidebook { Entry }
import ./marks { Score }
import ./postcard { Postcard }

// A bettered entry counts as matched.
pub table Progress | label: Str {
  open             | "Open"
  matched          | "Matched"
  bettered         | "Bettered"
}

// Any face, side or year will do.
spec fn has_earned(cards: [Postcard], entry: Entry, least: Int) -> Bool {
  any card in cards {
    card.shot.district == entry.district and card.crag == entry.crag and card.score >= least
  }
}

fn is_of(card: Postcard, entry: Entry) -> Bool {
  card.shot.district == entry.district and card.crag == entry.crag
}

// Her best postcard of an entry's crag. One of today wins a tie.
pub fn best_for(entry: Entry, album: Album) -> Postcard? {
  claim match result {
    some(best) => album.cards.has(best)
      and best.shot.district == entry.district
      and best.crag == entry.crag
      and not has_earned(album.cards, entry, best.score + 1)
    none => not has_earned(album.cards, entry, 0)
  }

  album.cards.filter(card => is_of(card, entry)).min_by(card => (100 - card.score, card.shot.years))
}

fn against_par(score: Score, entry: Entry) -> Progress {
  if score > entry.par { :bettered } else if score == entry.par { :matched } else { :open }
}

pub fn progress(entry: Entry, album: Album) -> Progress {
  claim (result != :open) == has_earned(album.cards, entry, entry.par)
  claim (result == :bettered) == has_earned(album.cards, entry, entry.par + 1)

  if best_for(entry, album) is some(best) { against_par(best.score, entry) } else { :open }
}

// What a postcard would raise an entry to, if it would raise it at all.
pub fn promise(entry: Entry, album: Album, card: Postcard) -> Progress? {
  if not is_of(card, entry) { return none }
  earned = against_par(card.score, entry)
  if Int(earned) > Int(progress(entry, album)) { earned } else { none }
}

// Taking a postcard, or having one back by Undo, never sets an entry back, whatever it replaces.
pub proof fn no_postcard_sets_back(entry: Entry, album: Album, card: Postcard, told: [Postcard]) {
  claim if after_offer(album, card, told) returns after {
    Int(progress(entry, after)) >= Int(progress(entry, album))
  }
}

// Once she has agreed to any losses, the shutter changes an entry just as was promised.
pub proof fn promises_are_kept(entry: Entry, album: Album, card: Postcard) {
  claim if after_offer(album, card, album.cards) returns after {
    match promise(entry, album, card) {
      some(promised) => progress(entry, after) == promised and progress(entry, album) != promised
      none => progress(entry, after) == progress(entry, album)
    }
  }
}

// The page finds any missing gazes first, as this does.
fn after_offer(album: Album, card: Postcard, told: [Postcard]) -> Album {
  var after = album.with_gazes(find_gazes(album.cards, [card.shot.district]))
  _ = after.offer(card, told)
  after
}

pub data Tally { matched: Size, entries: Size }

pub fn Tally.new(entries: [Entry], album: Album) -> Tally {
  claim result.entries == entries.size
  claim result.matched == entries.count(entry => has_earned(album.cards, entry, entry.par))
  claim result.is_complete() == every entry in entries { has_earned(album.cards, entry, entry.par) }

  Tally { matched: entries.count(entry => progress(entry, album) != :open), entries: entries.size }
}

pub fn Tally.is_complete(self) -> Bool { @matched == @entries }
pub fn Tally.summary(self) -> Text { "{@matched} of {@entries} matched" }
