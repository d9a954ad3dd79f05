// What became of a face, from the camera's readings of one framing before and after.
import ./camera { Sighting }
import ./marks { Feature }

pub table Fate | news: Str {
  blank        | "There was no face here, and there's none now."
  emerged      | "The weather has carved a face where there was none."
  vanished     | "The face has weathered away."
  upstaged     | "Another face has taken its place."
  steadfast    | "It has hardly aged a day."
  improved     | "It has improved with age."
  brow_worn    | "The rain has smoothed its brow."
  nose_worn    | "The frost has been at its nose."
  lips_worn    | "The wind has worn its lips."
  chin_worn    | "Its chin isn't what it was."
}

// A change in the score of less than this isn't worth a remark.
const noticeable = 3

pub fn fate(before: Sighting?, after: Sighting?) -> Fate {
  young = before else return if after is none { :blank } else { :emerged }
  aged = after else return :vanished
  if not is_same_face(young, aged) { return :upstaged }
  gain = Int(aged.score()) - young.score()
  if gain >= noticeable { return :improved }
  if gain > -noticeable { return :steadfast }
  match most_worn(young, aged) {
    :brow => :brow_worn
    :nose => :nose_worn
    :lips => :lips_worn
    :chin => :chin_worn
  }
}

fn is_same_face(young: Sighting, aged: Sighting) -> Bool {
  face = young.likeness.face
  length = (young.point(face.chin) - young.point(face.brow)).length()
  drift = (aged.point(aged.likeness.face.nose) - young.point(face.nose)).length()
  young.crag == aged.crag and young.gaze == aged.gaze and drift < length / 3.0
}

fn most_worn(young: Sighting, aged: Sighting) -> Feature {
  (before, after) = (young.likeness.marks, aged.likeness.marks)
  Feature.all.max_by(it => Int(before.of_feature(it)) - after.of_feature(it)) else :nose
}
