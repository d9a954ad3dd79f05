// Outlines that were drawn by hand, for the tests of finding and judging faces.
import ./outline { Reach }

// Joins corners, each a line and a reach, with straight strokes.
pub fn drawn(corners: [(Int, Int)]) -> List<Reach> {
  var reaches: List<Reach> = [corners[0].1]
  for i in 1..corners.size {
    ((top, from), (bottom, to)) = (corners[i - 1], corners[i])
    for line in top + 1..=bottom {
      reaches.push(from + (to - from) * (line - top) / (bottom - top))
    }
  }

  reaches
}

// The brow is on line 30, the nose on 75, the lips on 94 and 106, and the chin on 130.
pub const handsome: List<(Int, Int)> = [
  (0, 1340), (30, 1500), (42, 1380), (75, 1850), (86, 1500), (94, 1600), (100, 1510), (106, 1580),
  (115, 1400), (130, 1500), (159, 900),
]

// The handsome profile, with the corner on one line moved in or out.
pub fn altered(line: Int, reach: Int) -> List<(Int, Int)> {
  handsome.map(corner => if corner.0 == line { (line, reach) } else { corner })
}
