// Older postcards, which were saved before a postcard recorded which way its face looks.
//
// One with no gaze shares a place with every view from its side, so the camera reads its framing
// again before it's compared. That means building its district, which is too slow to do for a whole
// album as it opens. So each of the three ways into the album finds the gazes that it needs:
//
// - One postcard needs those of its own district, which are quick enough to find at once
//   (offers.stet).
// - Salvage holds up the page's opening, so it finds just those of the districts where postcards
//   seem to share a place (salvage.stet).
// - A file may need those of every district, so workers find them, and they're remembered until the
//   file is in (swapping.stet).
import ../land/district { District, DistrictNumber }
import ./camera { Gaze, sight }
import ./framing { Framing }
import ./postcard { Postcard }

// What the camera found in each framing that it has read again. That's none if there was no face.
pub type Gazes { by_shot: Map<Framing, Gaze?> }

// Reads again the older postcards of these districts. This is the slow part.
pub fn find_gazes(cards: [Postcard], districts: [DistrictNumber]) -> Gazes {
  var by_shot = Map<Framing, Gaze?>()
  for number in districts {
    older = cards.filter(card => card.gaze is none and card.shot.district == number)
    if older.is_empty() { continue }
    district = District(number)
    for card in older { by_shot[card.shot] = sight(district, card.shot)?.gaze }
  }

  Gazes { by_shot }
}

// Gives an older postcard the gaze that was found for it, and changes nothing else.
pub fn Gazes.fill_in(self, card: Postcard) -> Postcard {
  claim result == Postcard { ..card, gaze: result.gaze }
  claim card.gaze is none or result.gaze == card.gaze

  if card.gaze is not none { return card }
  Postcard { ..card, gaze: @by_shot.get(card.shot) else return card }
}

pub fn Gazes.new() -> Gazes { Gazes { by_shot: Map() } }

// Whether this is an older postcard that has yet to be read again.
pub fn Gazes.lacks(self, card: Postcard) -> Bool {
  card.gaze is none and not @by_shot.has(card.shot)
}

pub fn Gazes.add(edit self, more: Gazes) {
  for shot, gaze in more.by_shot { @by_shot[shot] = gaze }
}
