// What can be kept of a saved album that may be damaged.
import json { Json, RawJson }
import ./album { Album, crowded_districts }
import ./gazes { find_gazes }
import ./postcard { Postcard }

pub data Salvage { album: Album, left_out: Size }

// Each postcard is read by itself, so that a bad one doesn't cost her the rest.
data RawAlbum is Json { cards: List<RawJson> }

// It's none if the text isn't a list of postcards at all.
pub fn salvage(text: Str) -> Salvage? {
  RawAlbum { cards: raw_cards } = try json.try_decode<RawAlbum>(text)
  cards = raw_cards.filter_map(raw => json.try_decode<Postcard>(raw.text()))
  gazes = find_gazes(cards, crowded_districts(cards))
  album = Album.best_of(cards.map(card => gazes.fill_in(card)))
  Salvage { album, left_out: raw_cards.size - album.cards.size }
}
