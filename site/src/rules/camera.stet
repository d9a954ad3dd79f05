// Reads every rock's outline in the frame, and reports the best face.
import vectors { vec2 }
import ../land/district { District }
import ../land/solid { Solid }
import ./face { is_face }
import ./framing { Framing }
import ./lens { Figure, Point, figures }
import ./marks { Likeness, Score, best_likeness }
import ./outline {
  Outline, Silhouette, Span, can_be_seen, frame_depth, scan_lines, visible_outlines,
}

// Which way a face looks. One that looks at the sky has its head to the left or to the right.
pub type Gaze = left | right | up_from_left | up_from_right

// The ways in the view from brow to chin, and from cheek to nose.
pub fn Gaze.axes(self) -> (Point, Point) {
  match self {
    :left => (vec2(0.0, 1.0), vec2(-1.0, 0.0))
    :right => (vec2(0.0, 1.0), vec2(1.0, 0.0))
    :up_from_left => (vec2(1.0, 0.0), vec2(0.0, -1.0))
    :up_from_right => (vec2(-1.0, 0.0), vec2(0.0, -1.0))
  }
}

pub fn Gaze.is_lying_down(self) -> Bool { self is :up_from_left | :up_from_right }

// Whatever the page shows or saves about a face comes from one of these.
pub type Sighting {
  pub readonly crag: Size,
  pub readonly gaze: Gaze,
  pub readonly outline: Outline,
  pub readonly likeness: Likeness,
}
  claim is_face(@outline.reaches, @likeness.face)

pub fn Sighting.score(self) -> Score { @likeness.marks.score() }

// Where a position along the outline is in the view.
pub fn Sighting.point(self, at: Int) -> Point {
  (down, out) = @gaze.axes()
  line = (F64(@outline.first_line + at) + 0.5) / F64(scan_lines)
  down * (line - 0.5) + out * (F64(@outline.reaches[at]) / F64(frame_depth) - 0.5)
}

// The middle of the head, which is a little way in from the outline.
pub fn Sighting.cheek(self) -> Point {
  (brow, chin) = (@point(@likeness.face.brow), @point(@likeness.face.chin))
  brow.mix(chin, 0.3) - @gaze.axes().1 * (0.3 * (chin - brow).length())
}

// This can reach no clock, chance, storage or screen, so the same framing gets the same answer.
pub fn sight(district: District, framing: Framing) -> Sighting? uses nothing {
  seen = figures(district, framing, 0.5)
  var found = List<Sighting>()
  for gaze in Gaze.all {
    shapes = seen.map(figure => silhouette(district.solids[figure.solid], figure.points, gaze))
    for i, figure in seen {
      if figure.solid < district.crags.size {
        found.append(sightings(figure.solid, gaze, shapes[i], shapes[..i]))
      }
    }
  }

  found.max_by(it => it.score())
}

fn sightings(crag: Size, gaze: Gaze, rock: Silhouette, nearer: [Silhouette]) -> List<Sighting> {
  // No part of a face is hidden or out of the frame.
  claim every seen in result {
    every i, reach in seen.outline.reaches {
      can_be_seen(rock, nearer, seen.outline.first_line + i, reach)
    }
  }

  var found = List<Sighting>()
  for outline in visible_outlines(rock, nearer) {
    if best_likeness(outline.reaches) is some(likeness) {
      found.push(Sighting { crag, gaze, outline, likeness })
    }
  }

  found
}

// Finds where each edge of a solid crosses the scan lines, and keeps the two outermost on each.
fn silhouette(solid: Solid, points: [Point], gaze: Gaze) -> Silhouette {
  (down, out) = gaze.axes()
  lines = points.map(point => (point.dot(down) + 0.5) * F64(scan_lines) - 0.5)
  reaches = points.map(point => (point.dot(out) + 0.5) * F64(frame_depth))
  var spans = List<Span?>.filled(scan_lines, none)
  for first in 0..solid.facet_count() {
    (_, beside, _, above) = solid.facet(first)
    for other in [beside, above] {
      (from, to) = (lines[first], lines[other])
      for line in line_after(min(from, to))..line_after(max(from, to)) {
        reach =
          reaches[first] + (reaches[other] - reaches[first]) * (F64(line) - from) / (to - from)
        spans[line] = widened(spans[line], reach.round().to_int_clamped())
      }
    }
  }

  Silhouette { spans }
}

fn line_after(position: F64) -> Int { position.ceil().to_int_clamped(0, scan_lines) }

fn widened(span: Span?, reach: Int) -> Span {
  Span { back, front } = span else return Span { back: reach, front: reach }
  Span { back: min(back, reach), front: max(front, reach) }
}
