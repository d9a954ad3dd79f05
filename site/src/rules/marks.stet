// How good a face is. All of this is whole-number arithmetic on the outline. Lengths are in
// thousandths of the face's own length, so a face's features earn much the same at any zoom.
import ./face { Face, faces_in, is_face }
import ./outline { Reach, grain, scan_lines }

pub const full_mark = 20

// The features are just bumps unless each earns the first of these, and together the second.
const weakest_mark = 4
const pass_mark = 30

pub type Mark = Int where 0 <= it <= full_mark
pub type Score = Int where 0 <= it <= 100
type Percent = Int where 0 <= it <= 100

pub data Marks { brow: Mark, nose: Mark, lips: Mark, chin: Mark, framing: Mark }

pub fn Marks.score(self) -> Score { @brow + @nose + @lips + @chin + @framing }

fn Marks.pass(self) -> Bool {
  min(min(@brow, @nose), min(@lips, @chin)) >= weakest_mark and @score() - @framing >= pass_mark
}

pub table Feature | label: Str {
  brow            | "Brow"
  nose            | "Nose"
  lips            | "Lips"
  chin            | "Chin"
}

pub fn Marks.of_feature(self, feature: Feature) -> Mark {
  match feature {
    :brow => @brow
    :nose => @nose
    :lips => @lips
    :chin => @chin
  }
}

pub data Likeness { face: Face, marks: Marks, boldest: Feature }

spec fn marks_for(reaches: [Reach], face: Face) -> Marks { Profile { reaches, face }.marks() }

// The best face in an outline, if there's one that passes. Of two that tie, it's the first.
pub fn best_likeness(reaches: [Reach]) -> Likeness? {
  claim if result is some(best) { is_face(reaches, best.face) }

  // However fine the nose, it can't make up for a missing chin.
  claim if result is some(Likeness { marks, .. }) {
    marks.brow > 0 and marks.nose > 0 and marks.lips > 0 and marks.chin > 0
  }

  // The marks are the ones that this face earns, and no face that passes earns more.
  claim if result is some(best) {
    best.marks == marks_for(reaches, best.face) and best.marks.pass()
  }

  claim every face in faces_in(reaches) {
    marks = marks_for(reaches, face)
    if marks.pass() { result is some(best) and best.marks.score() >= marks.score() }
  }

  likenesses(reaches).max_by(it => it.marks.score())
}

// Every face in an outline that passes.
pub fn likenesses(reaches: [Reach]) -> List<Likeness> {
  faces_in(reaches).map(face => Profile { reaches, face }.likeness()).filter(it => it.marks.pass())
}

// A measure earns everything from `low` to `high`, and falls to nothing at `least` and `most`.
table Measure    | least: Int | low: Int | high: Int | most: Int {
  brow_overhang  | 0          | 65       | 130       | 300
  bridge_place   | 0          | 70       | 170       | 380
  forehead_slope | -120       | 20       | 130       | 420
  nose_height    | 25         | 190      | 300       | 560
  nose_place     | 200        | 410      | 500       | 700
  nose_underside | 0          | 50       | 140       | 340
  lip_fullness   | 0          | 45       | 85        | 220
  mouth_depth    | -60        | 40       | 90        | 240
  mouth_place    | 480        | 670      | 750       | 900
  lips_set_back  | 10         | 120      | 260       | 520
  chin_jut       | 0          | 55       | 130       | 320
  chin_length    | 20         | 100      | 190       | 380
  throat_depth   | -50        | 180      | 5000      | 10_000
  lean           | -560       | -130     | 90        | 460
  roughness      | -1         | 0        | 10        | 420
  frame_share    | 60         | 420      | 600       | 1000
}

fn fit(measure: Measure, value: Int) -> Percent {
  if value <= measure.least or value >= measure.most { return 0 }
  if value < measure.low {
    return 100 * (value - measure.least) / (measure.low - measure.least)
  }

  if value > measure.high {
    return 100 * (measure.most - value) / (measure.most - measure.high)
  }

  100
}

// The fits are multiplied, so one that's badly wrong spoils the feature.
fn mark(fits: [Percent]) -> Mark {
  var hundredths = full_mark * 100
  for percent in fits { hundredths = hundredths * percent / 100 }
  (hundredths + 50) / 100
}

type Profile { reaches: [Reach], face: Face }

fn Profile.likeness(self) -> Likeness {
  Likeness { face: @face, marks: @marks(), boldest: @boldest() }
}

// The feature that a caricaturist would seize on: the largest, as a percentage of its usual size.
fn Profile.boldest(self) -> Feature {
  Face { brow, bridge, nose, under_nose, upper_lip, crease, chin, .. } = @face
  Feature.all.max_by(feature => match feature {
    :brow => @beyond(brow, bridge) * 100 / 85
    :nose => @height(nose) * 100 / 200
    :lips => @beyond(upper_lip, under_nose) * 100 / 65
    :chin => @beyond(chin, crease) * 100 / 80
  }) else panic("there are four features")
}

fn Profile.marks(self) -> Marks {
  Marks { brow: @brow(), nose: @nose(), lips: @lips(), chin: @chin(), framing: @framing() }
}

// How far down the face `below` is from `above`.
fn Profile.along(self, above: Int, below: Int) -> Int { (below - above) * 1000 / @face.length() }

// How much further one point sticks out than another.
fn Profile.beyond(self, outer: Int, inner: Int) -> Int {
  (@reaches[outer] - @reaches[inner]) * 1000 / (@face.length() * grain)
}

// How far a point sticks out past the straight line from the brow to the chin.
fn Profile.height(self, at: Int) -> Int {
  @beyond(at, @face.brow) - @beyond(@face.chin, @face.brow) * @along(@face.brow, at) / 1000
}

// How far the outline strays in and out on its way from one point to another.
fn Profile.strays(self, above: Int, below: Int) -> Int {
  var traveled = 0
  for at in above..below { traveled += (@reaches[at + 1] - @reaches[at]).abs() }
  direct = (@reaches[below] - @reaches[above]).abs()
  (traveled - direct) * 1000 / (@face.length() * grain)
}

fn Profile.brow(self) -> Mark {
  Face { brow, bridge, .. } = @face
  forehead = max(brow - @face.length() / 5, 0)
  mark([
    fit(:brow_overhang, @beyond(brow, bridge)),
    fit(:bridge_place, @along(brow, bridge)),
    fit(:forehead_slope, @beyond(brow, forehead)),
    fit(:roughness, @strays(forehead, brow) + @strays(brow, bridge)),
  ])
}

fn Profile.nose(self) -> Mark {
  Face { brow, bridge, nose, under_nose, .. } = @face
  mark([
    fit(:nose_height, @height(nose)),
    fit(:nose_place, @along(brow, nose)),
    fit(:nose_underside, @along(nose, under_nose)),
    fit(:roughness, @strays(bridge, nose) + @strays(nose, under_nose)),
  ])
}

fn Profile.lips(self) -> Mark {
  Face { brow, nose, under_nose, upper_lip, mouth, lower_lip, .. } = @face
  mark([
    fit(:lip_fullness, @beyond(upper_lip, under_nose)),
    fit(:mouth_depth, min(@beyond(upper_lip, mouth), @beyond(lower_lip, mouth))),
    fit(:mouth_place, @along(brow, mouth)),
    fit(:lips_set_back, @height(nose) - max(@height(upper_lip), @height(lower_lip))),
    fit(:roughness, @strays(under_nose, upper_lip)),
  ])
}

fn Profile.chin(self) -> Mark {
  Face { brow, lower_lip, crease, chin, .. } = @face
  throat = min(chin + @face.length() / 5, @reaches.size - 1)
  mark([
    fit(:chin_jut, @beyond(chin, crease)),
    fit(:chin_length, @along(crease, chin)),
    fit(:throat_depth, @beyond(chin, throat)),
    fit(:lean, @beyond(chin, brow)),
    fit(:roughness, @strays(lower_lip, crease) + @strays(crease, chin)),
  ])
}

fn Profile.framing(self) -> Mark {
  mark([fit(:frame_share, @face.length() * 1000 / scan_lines)])
}
