// What can be kept of a saved album that may be damaged.
import json { Json, RawJson }
import ./album { Album, crowded_districts }
import ./gazes { find_gazes }
import ./postcard { Postcard }

pub data Salvage { album: Album, left_out: Size }

data Entries is Json { cards: List<RawJson> }

// It's none if the text isn't a list of postcards at all.
pub fn salvage(text: Str) -> Salvage? {
  Entries { cards: entries } = try json.try_decode<Entries>(text)
  cards = entries.filter_map(entry => json.try_decode<Postcard>(entry.text()))
  gazes = find_gazes(cards, crowded_districts(cards))
  album = Album.best_of(cards.map(card => gazes.fill_in(card)))
  Salvage { album, left_out: entries.size - album.cards.size }
}
