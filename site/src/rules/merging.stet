// Adding a file's postcards to her album.
import ./album { Album, is_among }
import ./postcard { Postcard }

// Finds any missing gazes of the postcards that these will be compared with.
pub fn with_gazes_for(take album: Album, found: [Postcard]) -> Album {
  for district in Set.of(found.map(card => card.shot.district)) {
    album = album.with_gazes(district)
  }

  album
}

// Offers postcards best first, so that none is added only to be replaced by the next. Of hers, only
// those that she was `told` of may go. It returns how many were added.
pub fn merge(edit album: Album, found: [Postcard], told: [Postcard]) -> Size {
  var added: Size = 0
  for card in found.sorted_by(it => 100 - it.score) {
    if not is_among(card, album.cards) and album.offer(card, told) { added += 1 }
  }

  album.mark_revisited_as_in(found)
  added
}

// The postcards of hers that would go, if she agreed to any.
pub fn losses_to(album: Album, found: [Postcard]) -> List<Postcard> {
  var after = album
  _ = merge(edit after, found, album.cards)
  album.cards.filter(card => not is_among(card, after.cards))
}
