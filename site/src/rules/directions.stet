// How to get to the view in a guidebook's entry.
import ../land/district { District }
import ../land/trail { Pace, paces }
import ./framing { Bearing, Framing, full_turn, short_way }
import ./guidebook { Entry, close_up_from }

const near_enough = 10

pub type Direction = walk_on(count: Int) | walk_back(count: Int) | turn_left | turn_right | arrived

pub fn Direction.words(self) -> Text {
  match self {
    :walk_on(count) => "Walk on {count} paces"
    :walk_back(count) => "Walk back {count} paces"
    :turn_left => "Turn left"
    :turn_right => "Turn right"
    :arrived => "This is the place"
  }
}

// The crag's bearing is taken from where she stands, which may be a few paces from the author's
// spot.
pub fn direction_to(entry: Entry, district: District, from: Framing) -> Direction {
  direction(from, entry.pace, close_up_from(district, from.pace, entry.crag).pan)
}

fn direction(from: Framing, spot: Pace, bearing: Bearing) -> Direction {
  spec ahead = (spot - from.pace).floor_mod(2400)
  spec rightward = (bearing - from.pan).floor_mod(360_000)
  spec is_near = ahead <= 10 or ahead >= 2390
  spec is_in_frame = 2 * min(rightward, 360_000 - rightward) <= from.field

  claim match result {
    :walk_on(count) => not is_near and count == ahead and ahead <= 1200
    :walk_back(count) => not is_near and count == 2400 - ahead and ahead > 1200
    :turn_right => is_near and not is_in_frame and rightward <= 180_000
    :turn_left => is_near and not is_in_frame and rightward > 180_000
    :arrived => is_near and is_in_frame
  }

  // Walking as she's told brings her to the very spot.
  claim if result is :walk_on(count) { (from.pace + count).floor_mod(paces) == spot }
  claim if result is :walk_back(count) { (from.pace - count).floor_mod(paces) == spot }

  // A short way that ties is negative, so these are measured backward to make that on, and right.
  (behind, leftward) = (short_way(spot, from.pace, paces), short_way(bearing, from.pan, full_turn))
  if behind < -near_enough { return :walk_on(-behind) }
  if behind > near_enough { return :walk_back(behind) }
  if 2 * leftward.abs() <= from.field { return :arrived }
  if leftward > 0 { :turn_left } else { :turn_right }
}
