// A block that covers the lines from `first` up to `end`.
fn block(first: Int, end: Int, back: Int, front: Int) -> Silhouette {
  spans = List.filled_by(scan_lines, line => {
    if first <= line < end { some(Span { back, front }) } else { none }
  })

  Silhouette { spans }
}

// Each visible stretch, as its first line and its length.
fn stretches(rock: Silhouette, nearer: [Silhouette]) -> List<(Int, Int)> {
  visible_outlines(rock, nearer).map(it => (Int(it.first_line), Int(it.reaches.size)))
}

test "a rock in the open shows its whole edge" {
  expect visible_outlines(block(10, 13, 0, 900), [])
    == [Outline { first_line: 10, reaches: [900, 900, 900] }]
  expect stretches(block(0, scan_lines, -50, 900), []) == [(0, scan_lines)]
}

test "an edge outside the frame isn't seen" {
  expect stretches(block(10, 50, 0, frame_depth + 1), []) == []
  expect stretches(block(10, 50, -90, -1), []) == []
}

test "something nearer cuts the edge in two" {
  expect stretches(block(10, 50, 0, 900), [block(20, 21, 800, 1000)]) == [(10, 10), (21, 29)]
}

test "something nearer that misses the edge hides none of it" {
  nearer = [block(0, 90, 100, 899), block(0, 90, 901, 1200)]
  expect stretches(block(10, 50, 0, 900), nearer) == [(10, 40)]
}
