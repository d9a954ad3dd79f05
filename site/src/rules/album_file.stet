// The file that takes an album to another browser. README.md gives its form.
import json { Json }
import ./album { Album }
import ./framing { Framing }
import ./marks { Score }

const format = "Faces in the Cliffs album"

// The name and the score are there for people to read.
data Listing { name: Text, score: Score, shot: Framing, is_revisited: Bool }
Listing is Json

data AlbumFile { format: Text, postcards: List<Listing> }
AlbumFile is Json { is_saved = true }

pub fn text_of(album: Album) -> Text {
  postcards = album.cards.map(card => Listing {
    name: card.name,
    score: card.score,
    shot: card.shot,
    is_revisited: card.is_revisited,
  })

  json.pretty(json.encode(AlbumFile { format, postcards }))
}
