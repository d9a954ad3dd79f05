import json { Json }
import ../land/district { District }
import ../land/trail { bearing_of }
import ./camera { Sighting }
import ./framing { Bearing, Framing, angle_of, full_turn }
import ./marks { Score }
import ./names { local_name }

// A postcard has no picture in it, since its `shot` always paints the same one.
pub data Postcard {
  shot: Framing,
  crag: Size,
  // The bearing from the crag to where the hiker stood.
  side: Bearing,
  name: Text,
  score: Score,
  // Whether she has seen it in the far future.
  is_revisited: Bool = false,
}

pub Postcard is Json

pub fn Postcard.new(district: District, shot: Framing, seen: Sighting) -> Postcard {
  way_back = district.trail.spot(shot.pace) - district.crags[seen.crag].foot
  Postcard {
    shot,
    crag: seen.crag,
    side: angle_of(bearing_of(way_back)).floor_mod(full_turn),
    name: local_name(district, seen),
    score: seen.score(),
    is_revisited: shot.years > 0,
  }
}
