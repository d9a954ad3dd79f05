import json { Json }
import ../land/district { District, DistrictNumber }
import ../land/trail { Pace, bearing_of }
import ./camera { Gaze, Sighting }
import ./framing { Bearing, Framing, angle_of, full_turn, short_way }
import ./marks { Score }
import ./names { local_name }

// A postcard has no picture in it, since its `shot` always paints the same one.
pub data Postcard {
  shot: Framing,
  crag: Size,
  // The bearing from the crag to where the hiker stood.
  side: Bearing,
  // Which way the face looks. Earlier versions of the page didn't save this (gazes.stet).
  gaze: Gaze? = none,
  name: Text,
  score: Score,
  // Whether she has seen it in the far future.
  is_revisited: Bool = false,
}

pub Postcard is Json

pub fn Postcard.new(district: District, shot: Framing, seen: Sighting) -> Postcard {
  claim result.shot == shot and result.crag == seen.crag and result.score == seen.score()
  claim result.side == side_of(district, seen.crag, shot.pace) and result.gaze == seen.gaze

  Postcard {
    shot,
    crag: seen.crag,
    side: side_of(district, seen.crag, shot.pace),
    gaze: seen.gaze,
    name: local_name(district, seen),
    score: seen.score(),
    is_revisited: shot.years > 0,
  }
}

pub fn Postcard.is_of_far_future(self) -> Bool { @shot.years > 0 }

// How far right of the crag's bearing the camera points.
pub fn Postcard.aim(self) -> Int { short_way(@side + full_turn / 2, @shot.pan, full_turn) }

// This isn't given the aim, the zoom or the year, so none of those can make a side a new one.
fn side_of(district: District, crag: Size, pace: Pace) -> Bearing {
  way_back = district.trail.spot(pace) - district.crags[crag].foot
  angle_of(bearing_of(way_back)).floor_mod(full_turn)
}

// How a message names some postcards.
pub fn list_of(cards: [Postcard]) -> Text {
  cards.map(it => "{it.name} ({it.score})").join(" and ")
}

// The districts that these postcards are from, each once.
pub fn districts_of(cards: [Postcard]) -> List<DistrictNumber> {
  Set.of(cards.map(card => card.shot.district)).keys()
}
