// The camera looks at its square frame along evenly spaced scan lines. This file cuts a rock's edge
// down to the stretches that can be seen, which are all that the camera is given to judge.

pub const scan_lines = 160

// Positions along a line are this many times finer than the gap between two lines.
pub const grain = 16
pub const frame_depth = scan_lines * grain

// How far an edge sticks out along its scan line, from the back of the frame.
pub type Reach = Int where 0 <= it <= frame_depth

// The part of one scan line that something covers. Either end may be outside the frame.
pub data Span { back: Int, front: Int }

// What something covers on each scan line, or none where the line misses it.
pub data Silhouette { spans: List<Span?> } where spans.size == scan_lines

// An unbroken stretch of visible edge, with a reach for each line from `first_line` on.
pub data Outline { first_line: Size, reaches: List<Reach> }

fn Silhouette.covers(self, line: Int, position: Int) -> Bool {
  @spans[line] is some(span) and span.back <= position <= span.front
}

// Where a rock's front edge crosses a line, unless that's out of the frame or behind something.
fn visible_edge(rock: Silhouette, nearer: [Silhouette], line: Int) -> Reach? {
  span = try rock.spans[line]
  if nearer.any(other => other.covers(line, span.front)) { return none }
  Reach.of(span.front)
}

pub spec fn can_be_seen(rock: Silhouette, nearer: [Silhouette], line: Int, reach: Int) -> Bool {
  0 <= line < scan_lines
    and 0 <= reach <= frame_depth
    and rock.spans[line] is some(own)
    and own.front == reach
    and every other in nearer {
      if other.spans[line] is some(cover) { reach < cover.back or reach > cover.front }
    }
}

spec fn shows_on(rock: Silhouette, nearer: [Silhouette], line: Int) -> Bool {
  0 <= line < scan_lines
    and rock.spans[line] is some(own)
    and can_be_seen(rock, nearer, line, own.front)
}

spec fn Outline.end(self) -> Int { @first_line + @reaches.size }

pub fn visible_outlines(rock: Silhouette, nearer: [Silhouette]) -> List<Outline> {
  // Every point is on the rock's own edge, inside the frame, and clear of everything nearer.
  claim every outline in result {
    every i, reach in outline.reaches { can_be_seen(rock, nearer, outline.first_line + i, reach) }
  }

  // Nothing that can be seen is left out, and a stretch is never cut in two, as a face might be.
  claim every line in 0..scan_lines {
    if shows_on(rock, nearer, line) {
      any outline in result { outline.first_line <= line < outline.end() }
    }
  }

  claim every outline in result {
    not shows_on(rock, nearer, outline.first_line - 1) and not shows_on(rock, nearer, outline.end())
  }

  var outlines = List<Outline>()
  var line: Size = 0
  while line < scan_lines {
    reaches = stretch_from(rock, nearer, line)
    length = reaches.size
    if length > 0 { outlines.push(Outline { first_line: line, reaches }) }
    line += length + 1
  }

  outlines
}

fn stretch_from(rock: Silhouette, nearer: [Silhouette], first_line: Size) -> List<Reach> {
  claim every i, reach in result { can_be_seen(rock, nearer, first_line + i, reach) }
  claim not shows_on(rock, nearer, first_line + result.size)

  var reaches = List<Reach>()
  for line in first_line..scan_lines { reaches.push(visible_edge(rock, nearer, line) else break) }

  reaches
}
