// The file that takes an album to another browser. README.md gives its form.
import json { Json, RawJson }
import ../land/district { District, DistrictNumber, district_count }
import ../land/solid { long_sleep }
import ./album { Album }
import ./camera { sight }
import ./framing { Framing }
import ./marks { Score }
import ./postcard { Postcard }

const format = "Faces in the Cliffs album"

// The name and the score are there for people to read.
data Listing { name: Text, score: Score, shot: Framing, is_revisited: Bool }
Listing is Json

data AlbumFile { format: Text, postcards: List<Listing> }
AlbumFile is Json { is_saved = true }

pub fn pack(album: Album) -> Text {
  postcards = album.cards.map(card => Listing {
    name: card.name,
    score: card.score,
    shot: card.shot,
    is_revisited: card.is_revisited,
  })

  json.pretty(json.encode(AlbumFile { format, postcards }))
}

// Each postcard is read by itself, so that a bad one doesn't cost her the rest.
data Unread is Json { format: Text, postcards: List<RawJson> }

// The `total` also counts the postcards that couldn't be read or taken again.
pub data Delivery { cards: List<Postcard>, total: Size }

// It's none if the text isn't a whole album's.
pub fn unpack(text: Str) -> Delivery? {
  claim if result is some(delivery) {
    delivery.cards.size <= delivery.total and every card in delivery.cards { is_genuine(card) }
  }

  (listings, total) = try listings_in(text)
  Delivery { cards: retake_all(listings), total }
}

// This is quick, since no postcard is taken again.
pub fn districts_in(text: Str) -> List<DistrictNumber> {
  (listings, _) = listings_in(text) else return []
  listings.map(it => it.shot.district)
}

// Gives those that can be read, and how many there are in all.
fn listings_in(text: Str) -> (List<Listing>, Size)? {
  file = try json.try_decode<Unread>(text)
  if file.format != format { return none }
  (file.postcards.filter_map(it => json.try_decode<Listing>(it.text())), file.postcards.size)
}

fn retake_all(listings: [Listing]) -> List<Postcard> {
  claim result.size <= listings.size and every card in result { is_genuine(card) }

  var cards = List<Postcard>()
  for number in 1..=district_count {
    invariant cards.size <= listings.count(it => it.shot.district < number)
    invariant every card in cards { is_genuine(card) }

    of_district = listings.filter(it => it.shot.district == number)

    // Building a district is slow, so it's done once, and only if it's needed.
    if of_district.is_empty() { continue }
    district = District(number)
    cards.append(of_district.filter_map(it => retake(district, it)))
  }

  cards
}

// The shutter could have taken this very postcard, whatever a file said of it.
spec fn is_genuine(card: Postcard) -> Bool {
  district = District(card.shot.district)
  (card.shot.years == 0 or (card.shot.years == 10_000 and card.is_revisited))
    and sight(district, card.shot) is some(seen)
    and card.score == seen.score()
    and card == Postcard { ..Postcard(district, card.shot, seen), is_revisited: card.is_revisited }
}

fn retake(district: District, listing: Listing) -> Postcard? {
  claim if result is some(card) {
    card.shot == listing.shot and (card.is_revisited or not listing.is_revisited)
  }

  if listing.shot.years != 0 and listing.shot.years != long_sleep { return none }
  card = Postcard(district, listing.shot, try sight(district, listing.shot))
  Postcard { ..card, is_revisited: card.is_revisited or listing.is_revisited }
}
