// Adding a file's postcards to her album.
import ./album { Album, is_among, nearly_identical }
import ./guidebook { Entry }
import ./matching { progress }
import ./postcard { Postcard }

spec fn marked(card: Postcard, found: [Postcard]) -> Postcard {
  is_revisited = card.is_revisited or any it in found { it.shot == card.shot and it.is_revisited }
  Postcard { ..card, is_revisited }
}

// Whether a postcard of the same view stands in this one's way.
spec fn is_blocked(card: Postcard, cards: [Postcard], told: [Postcard]) -> Bool {
  any kept in cards {
    nearly_identical(kept, card) and (kept.score >= card.score or not is_among(kept, told))
  }
}

spec fn is_settled(card: Postcard, cards: [Postcard], told: [Postcard]) -> Bool {
  is_among(card, cards) or is_blocked(card, cards, told)
}

// One framing has one score, so this is true only if her album was edited in the browser's storage.
spec fn is_underrated(card: Postcard, cards: [Postcard]) -> Bool {
  any hers in cards { hers.shot == card.shot and hers.score < card.score }
}

// Offers postcards best first, so that none is added only to be replaced by the next. Of hers, only
// those that she was `told` of may go. It returns how many were added.
pub fn merge(edit album: Album, found: [Postcard], told: [Postcard]) -> Size {
  claim result <= found.size

  // She loses a postcard only if it was named to her, and for a better one of the same view.
  claim every hers in old album.cards {
    album.cards.has(marked(hers, found))
      or (is_among(hers, told)
        and any kept in album.cards { nearly_identical(hers, kept) and kept.score > hers.score })
  }

  // Nothing comes from anywhere else, and one is marked as revisited just if a copy was.
  claim every kept in album.cards {
    (any hers in old album.cards { kept == marked(hers, found) })
      or any card in found { kept == marked(card, found) }
  }

  // A postcard is left out only for its copy, or for one of the same view that's in its way.
  claim every card in found {
    is_settled(card, album.cards, told) or is_underrated(card, old album.cards)
  }

  // If that's so of them all from the start, then nothing is added or lost.
  claim if every card in found { is_settled(card, old album.cards, told) } {
    result == 0
      and album.cards.size == old album.cards.size
      and every i, hers in old album.cards { album.cards[i] == marked(hers, found) }
  }

  var added: Size = 0
  ranked = found.sorted_by(it => 100 - it.score)
  for at, card in ranked {
    invariant added <= at
    invariant if every it in found { is_settled(it, old album.cards, told) } {
      added == 0 and album.cards == old album.cards
    }

    invariant every kept in album.cards { (old album.cards).has(kept) or ranked[..at].has(kept) }
    invariant every hers in old album.cards {
      album.cards.has(hers)
        or (is_among(hers, told) and any kept in album.cards {
          ranked[..at].has(kept) and nearly_identical(hers, kept) and kept.score > hers.score
        })
    }

    invariant every earlier in ranked[..at] {
      (any kept in album.cards { kept.shot == earlier.shot and kept.score >= earlier.score })
        or is_blocked(earlier, album.cards, told)
        or is_underrated(earlier, old album.cards)
    }

    if not is_among(card, album.cards) and album.offer(card, told) { added += 1 }
  }

  album.mark_revisited_as_in(found)
  added
}

// The postcards of hers that would go, if she agreed to any.
pub fn losses_to(album: Album, found: [Postcard]) -> List<Postcard> {
  var after = album
  _ = merge(edit after, found, album.cards)
  album.cards.filter(card => not is_among(card, after.cards))
}

fn merged(take album: Album, found: [Postcard], told: [Postcard]) -> Album {
  _ = merge(edit album, found, told)
  album
}

// Whatever she agreed to, adding the same postcards again changes nothing.
pub proof fn adding_again_changes_nothing(album: Album, found: [Postcard], told: [Postcard]) {
  require every card in found { not is_underrated(card, album.cards) }
  claim if merged(album, found, told) returns once { merged(once, found, []).cards == once.cards }
}

// An empty album gets just the postcards of another, in whatever order they come.
pub proof fn an_empty_album_gets_the_same(theirs: Album, found: [Postcard]) {
  require (every card in found { theirs.cards.has(card) })
    and every card in theirs.cards { found.has(card) }
  require every one in found {
    every other in found { one.shot != other.shot or one == other }
  }

  claim if merged(Album(), found, []) returns after {
    (every card in theirs.cards { after.cards.has(card) })
      and every card in after.cards { theirs.cards.has(card) }
  }
}

// No file sets back an entry of the guidebook, whatever it replaces.
pub proof fn no_file_sets_back(entry: Entry, album: Album, found: [Postcard], told: [Postcard]) {
  claim if merged(album, found, told) returns after {
    Int(progress(entry, after)) >= Int(progress(entry, album))
  }
}
