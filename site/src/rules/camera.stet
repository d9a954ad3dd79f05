// Reads every rock's outline in the frame, and reports the best face.
import json { Json }
import vectors { vec2 }
import ../land/district { District }
import ../land/solid { Solid }
import ./face { is_face }
import ./framing { Framing }
import ./lens { Figure, Point, figures }
import ./marks { Likeness, Score, best_likeness, likenesses }
import ./outline {
  Outline, Silhouette, Span, can_be_seen, frame_depth, scan_lines, visible_outlines,
}

// Which way a face looks. One that looks at the sky has its head to the left or to the right.
pub type Gaze = left | right | up_from_left | up_from_right

pub Gaze is Json

// The ways in the view from brow to chin, and from cheek to nose.
pub fn Gaze.axes(self) -> (Point, Point) {
  match self {
    :left => (vec2(0.0, 1.0), vec2(-1.0, 0.0))
    :right => (vec2(0.0, 1.0), vec2(1.0, 0.0))
    :up_from_left => (vec2(1.0, 0.0), vec2(0.0, -1.0))
    :up_from_right => (vec2(-1.0, 0.0), vec2(0.0, -1.0))
  }
}

pub fn Gaze.is_lying_down(self) -> Bool { self is :up_from_left | :up_from_right }

// Whatever the page shows or saves about a face comes from one of these.
pub type Sighting {
  pub readonly crag: Size,
  pub readonly gaze: Gaze,
  pub readonly outline: Outline,
  pub readonly likeness: Likeness,
}
  claim is_face(@outline.reaches, @likeness.face)
  // The face and its marks follow from the outline alone, whatever rock or year it came from.
  claim best_likeness(@outline.reaches) == @likeness

pub fn Sighting.score(self) -> Score { @likeness.marks.score() }

// Where a position along the outline is in the view.
pub fn Sighting.point(self, at: Int) -> Point { point_on(@outline, @gaze, at) }

fn point_on(outline: Outline, gaze: Gaze, at: Int) -> Point {
  (down, out) = gaze.axes()
  line = (F64(outline.first_line + at) + 0.5) / F64(scan_lines)
  down * (line - 0.5) + out * (F64(outline.reaches[at]) / F64(frame_depth) - 0.5)
}

// The middle of the head, which is a little way in from the outline.
pub fn Sighting.cheek(self) -> Point {
  (brow, chin) = (@point(@likeness.face.brow), @point(@likeness.face.chin))
  brow.mix(chin, 0.3) - @gaze.axes().1 * (0.3 * (chin - brow).length())
}

// This can reach no clock, chance, storage or screen, so the same framing gets the same answer.
pub fn sight(district: District, framing: Framing) -> Sighting? uses nothing {
  // Every crag and pine that stands between the frame's two edges, nearest first.
  spec in_frame = figures(district, framing, 0.5)

  // The face is on the crag that it names, and nothing in front hides any of it.
  claim if result is some(best) {
    is_in_plain_view(district, in_frame, silhouettes(district, in_frame, best.gaze), best)
  }

  // If any crag shows a face, whichever way it looks, then one is reported that's no worse.
  claim every gaze: Gaze {
    none_beats(district, in_frame, silhouettes(district, in_frame, gaze), rank(result))
  }

  framed = figures(district, framing, 0.5)
  var best: Sighting? = none
  for gaze in Gaze.all {
    best = better(best, best_among(district, framed, silhouettes(district, framed, gaze), gaze))
  }

  best
}

// The nose of every face that passes and looks one way from one crag, however good the others are.
pub fn noses_on(district: District, framing: Framing, crag: Size, gaze: Gaze) -> List<Point> {
  in_frame = figures(district, framing, 0.5)
  shapes = silhouettes(district, in_frame, gaze)
  at = in_frame.find_where(figure => figure.solid == crag) else return []
  visible_outlines(shapes[at], shapes[..at]).flat_map(outline => {
    likenesses(outline.reaches).map(it => point_on(outline, gaze, it.face.nose))
  })
}

spec fn is_in_plain_view(
  district: District,
  in_frame: [Figure],
  shapes: [Silhouette],
  seen: Sighting,
) -> Bool {
  seen.crag < district.crags.size and shapes.size == in_frame.size and any i in 0..in_frame.size {
    in_frame[i].solid == seen.crag and is_on_visible_edge(shapes[i], shapes[..i], seen.outline)
  }
}

spec fn is_on_visible_edge(rock: Silhouette, nearer: [Silhouette], outline: Outline) -> Bool {
  every at, reach in outline.reaches { can_be_seen(rock, nearer, outline.first_line + at, reach) }
}

spec fn none_beats(district: District, in_frame: [Figure], shapes: [Silhouette], top: Int) -> Bool {
  shapes.size == in_frame.size and every i in 0..in_frame.size {
    if in_frame[i].solid < district.crags.size { none_on_rock_beats(shapes[i], shapes[..i], top) }
  }
}

spec fn none_on_rock_beats(rock: Silhouette, nearer: [Silhouette], top: Int) -> Bool {
  every outline in visible_outlines(rock, nearer) {
    if best_likeness(outline.reaches) is some(other) { other.marks.score() <= top }
  }
}

// Any face at all is better than none.
spec fn rank(seen: Sighting?) -> Int {
  if seen is some(face) { face.score() } else { -1 }
}

fn best_among(
  district: District,
  in_frame: [Figure],
  shapes: [Silhouette],
  gaze: Gaze,
) -> Sighting? {
  proved require shapes.size == in_frame.size
  claim if result is some(best) {
    best.gaze == gaze and is_in_plain_view(district, in_frame, shapes, best)
  }

  claim none_beats(district, in_frame, shapes, rank(result))

  var best: Sighting? = none
  for i, figure in in_frame {
    invariant every j in 0..i {
      if in_frame[j].solid < district.crags.size {
        none_on_rock_beats(shapes[j], shapes[..j], rank(best))
      }
    }

    if figure.solid < district.crags.size {
      best = better(best, best_on(figure.solid, gaze, shapes[i], shapes[..i]))
    }
  }

  best
}

fn best_on(crag: Size, gaze: Gaze, rock: Silhouette, nearer: [Silhouette]) -> Sighting? {
  claim if result is some(best) {
    best.crag == crag and best.gaze == gaze and is_on_visible_edge(rock, nearer, best.outline)
  }

  claim none_on_rock_beats(rock, nearer, rank(result))

  var best: Sighting? = none
  for outline in visible_outlines(rock, nearer) {
    if best_likeness(outline.reaches) is some(likeness) {
      best = better(best, Sighting { crag, gaze, outline, likeness })
    }
  }

  best
}

// The first wins a tie.
fn better(take first: Sighting?, take second: Sighting?) -> Sighting? {
  if (second?.score() else -1) > (first?.score() else -1) { second } else { first }
}

fn silhouettes(district: District, in_frame: [Figure], gaze: Gaze) -> List<Silhouette> {
  claim result.size == in_frame.size
  claim every i, figure in in_frame {
    result[i] == silhouette(district.solids[figure.solid], figure.points, gaze)
  }

  in_frame.map(figure => silhouette(district.solids[figure.solid], figure.points, gaze))
}

// Finds where each edge of a solid crosses the scan lines, and keeps the two outermost on each.
fn silhouette(solid: Solid, points: [Point], gaze: Gaze) -> Silhouette {
  (down, out) = gaze.axes()
  lines = points.map(point => (point.dot(down) + 0.5) * F64(scan_lines) - 0.5)
  reaches = points.map(point => (point.dot(out) + 0.5) * F64(frame_depth))
  var spans = List<Span?>.filled(scan_lines, none)
  for first in 0..solid.facet_count() {
    (_, beside, _, above) = solid.facet(first)
    for other in [beside, above] {
      (from, to) = (lines[first], lines[other])
      for line in line_after(min(from, to))..line_after(max(from, to)) {
        reach =
          reaches[first] + (reaches[other] - reaches[first]) * (F64(line) - from) / (to - from)
        spans[line] = widened(spans[line], reach.round().to_int_clamped())
      }
    }
  }

  Silhouette { spans }
}

fn line_after(position: F64) -> Int { position.ceil().to_int_clamped(0, scan_lines) }

fn widened(span: Span?, reach: Int) -> Span {
  Span { back, front } = span else return Span { back: reach, front: reach }
  Span { back: min(back, reach), front: max(front, reach) }
}
