// What became of a face, from the camera's readings of one framing before and after.
import ../land/district { District }
import ../land/solid { long_sleep }
import ./camera { Sighting, noses_on, sight }
import ./framing { Framing }
import ./lens { Point }
import ./marks { Feature }

pub table Fate     | news: Str {
  blank            | "There was no face here, and there's none now."
  emerged          | "The weather has carved a face where there was none."
  vanished         | "The face has weathered away."
  upstaged         | "Another face has taken its place."
  outshone         | "The face is still there, but the camera now prefers another."
  steadfast        | "It has hardly aged a day."
  improved         | "It has improved with age."
  brow_worn        | "The rain has smoothed its brow."
  nose_worn        | "The frost has been at its nose."
  lips_worn        | "The wind has worn its lips."
  chin_worn        | "Its chin isn't what it was."
  overgrown        | "Pines now stand in the way."
  uncovered        | "Pines no longer stand in the way."
  gone_by_pines    | "The pines have changed, and the face is gone."
  changed_by_pines | "The pines have changed the view."
}

// A change in the score of less than this isn't worth a remark.
const noticeable = 3

// A feature that has lost this many marks is worth one, whatever the others have gained.
const heavy_loss = 6

// The woods change too. So the weather is blamed only for what would also show with no pines there.
pub fn fate(district: District, framing: Framing, young: Sighting?, aged: Sighting?) -> Fate {
  claim (result == :blank) == (young is none and aged is none)

  // Her face is called gone only if the frame has none, or none that passes where hers was.
  claim if result is :vanished | :gone_by_pines { aged is none }
  claim if result == :upstaged {
    young is some(hers) and not still_passes(district, framing.after(long_sleep), hers)
  }

  // A face has hardly aged only if each of its features has.
  claim if result == :steadfast {
    young is some(before) and aged is some(after) and every feature: Feature {
      before.likeness.marks.of_feature(feature) - after.likeness.marks.of_feature(feature) < 6
    }
  }

  // The news about pines never contradicts the two scores.
  claim if result == :overgrown { score_of(aged) < score_of(young) }
  claim if result == :uncovered { score_of(aged) > score_of(young) }
  claim if result == :changed_by_pines { aged is not none }

  later = framing.after(long_sleep)
  apparent = apparent_fate(district, later, young, aged)
  if apparent == :blank { return :blank }

  bare = district.without_pines()
  (bare_young, bare_aged) = (sight(bare, framing.after(0)), sight(bare, later))
  by_pines = pines_news(young, aged, bare_young, bare_aged)
  if apparent != apparent_fate(bare, later, bare_young, bare_aged) { return by_pines }
  if apparent != :steadfast { return apparent }

  (some(before), some(after), some(bare_before), some(bare_after)) =
    (young, aged, bare_young, bare_aged) else panic("a steadfast face is seen in both ages")
  feature = most_worn(before, after)
  if loss(before, after, feature) < heavy_loss { return :steadfast }
  if loss(bare_before, bare_after, feature) >= noticeable { worn(feature) } else { by_pines }
}

fn pines_news(
  young: Sighting?,
  aged: Sighting?,
  bare_young: Sighting?,
  bare_aged: Sighting?,
) -> Fate {
  (today, later) = (score_of(young), score_of(aged))
  if later < today and score_of(bare_aged) > later { return :overgrown }
  if later > today and score_of(bare_young) > today { return :uncovered }
  if aged is none { :gone_by_pines } else { :changed_by_pines }
}

fn score_of(seen: Sighting?) -> Int {
  claim result == if seen is some(face) { face.score() } else { 0 }

  seen?.score() else 0
}

// The camera reports only a frame's best face, so hers is looked for before it's given up.
fn apparent_fate(district: District, later: Framing, young: Sighting?, aged: Sighting?) -> Fate {
  by_best = change(young, aged)
  if by_best == :upstaged and young is some(hers) and still_passes(district, later, hers) {
    return :outshone
  }

  by_best
}

fn still_passes(district: District, later: Framing, hers: Sighting) -> Bool {
  noses_on(district, later, hers.crag, hers.gaze).any(nose => is_near_her_nose(hers, nose))
}

fn change(before: Sighting?, after: Sighting?) -> Fate {
  young = before else return if after is none { :blank } else { :emerged }
  aged = after else return :vanished
  if not is_same_face(young, aged) { return :upstaged }
  gain = Int(aged.score()) - young.score()
  if gain >= noticeable { return :improved }
  if gain > -noticeable { return :steadfast }
  worn(most_worn(young, aged))
}

table worn(feature: Feature) -> Fate {
  :brow => :brow_worn
  :nose => :nose_worn
  :lips => :lips_worn
  :chin => :chin_worn
}

fn is_same_face(young: Sighting, aged: Sighting) -> Bool {
  young.crag == aged.crag
    and young.gaze == aged.gaze
    and is_near_her_nose(young, aged.point(aged.likeness.face.nose))
}

fn is_near_her_nose(hers: Sighting, point: Point) -> Bool {
  face = hers.likeness.face
  length = (hers.point(face.chin) - hers.point(face.brow)).length()
  (point - hers.point(face.nose)).length() < length / 3.0
}

fn most_worn(young: Sighting, aged: Sighting) -> Feature {
  claim every other: Feature { loss(young, aged, other) <= loss(young, aged, result) }

  Feature.all.max_by(it => loss(young, aged, it)) else panic("there are four features")
}

fn loss(young: Sighting, aged: Sighting, feature: Feature) -> Int {
  Int(young.likeness.marks.of_feature(feature)) - aged.likeness.marks.of_feature(feature)
}
