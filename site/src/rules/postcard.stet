import json { Json }
import ../land/district { District, DistrictNumber }
import ../land/trail { Pace, bearing_of }
import ./camera { Gaze, Sighting, sight }
import ./framing { Bearing, Framing, angle_of, full_turn, short_way }
import ./marks { Score }
import ./names { local_name }

// A postcard has no picture in it, since its `shot` always paints the same one.
pub data Postcard {
  shot: Framing,
  crag: Size,
  // The bearing from the crag to where the hiker stood.
  side: Bearing,
  // Which way the face looks. Earlier versions of the page didn't save this.
  gaze: Gaze? = none,
  name: Text,
  score: Score,
  // Whether she has seen it in the far future.
  is_revisited: Bool = false,
}

pub Postcard is Json

pub fn Postcard.new(district: District, shot: Framing, seen: Sighting) -> Postcard {
  claim result.shot == shot and result.crag == seen.crag and result.score == seen.score()
  claim result.side == side_of(district, seen.crag, shot.pace) and result.gaze == seen.gaze

  Postcard {
    shot,
    crag: seen.crag,
    side: side_of(district, seen.crag, shot.pace),
    gaze: seen.gaze,
    name: local_name(district, seen),
    score: seen.score(),
    is_revisited: shot.years > 0,
  }
}

pub fn Postcard.is_of_far_future(self) -> Bool { @shot.years > 0 }

// How far right of the crag's bearing the camera points.
pub fn Postcard.aim(self) -> Int { short_way(@side + full_turn / 2, @shot.pan, full_turn) }

// This isn't given the aim, the zoom or the year, so none of those can make a side a new one.
fn side_of(district: District, crag: Size, pace: Pace) -> Bearing {
  way_back = district.trail.spot(pace) - district.crags[crag].foot
  angle_of(bearing_of(way_back)).floor_mod(full_turn)
}

// Reads the framing again of each postcard from one district that was saved with no gaze. Building
// a district is slow, so it's done only for those that are about to be compared.
pub fn with_gazes(cards: [Postcard], number: DistrictNumber) -> List<Postcard> {
  claim result.size == cards.size
  claim every i, card in cards {
    result[i] == Postcard { ..card, gaze: result[i].gaze }
      and (card.gaze is none or result[i].gaze == card.gaze)
  }

  if not cards.any(card => card.lacks_gaze_in(number)) { return cards }
  district = District(number)
  cards.map(card => if card.lacks_gaze_in(number) {
    Postcard { ..card, gaze: sight(district, card.shot)?.gaze }
  } else {
    card
  })
}

fn Postcard.lacks_gaze_in(self, number: DistrictNumber) -> Bool {
  @gaze is none and @shot.district == number
}

// How a message names some postcards.
pub fn list_of(cards: [Postcard]) -> Text {
  cards.map(it => "{it.name} ({it.score})").join(" and ")
}
