import ./profiles { drawn, handsome }

test "each landmark of a profile is found" {
  expect faces_in(drawn(handsome)).has(Face {
    brow: 30,
    bridge: 42,
    nose: 75,
    under_nose: 86,
    upper_lip: 94,
    mouth: 100,
    lower_lip: 106,
    crease: 115,
    chin: 130,
  })
}

test "it takes four bumps to make a face" {
  three: List<(Int, Int)> = [(0, 0), (5, 90), (10, 0), (15, 90), (20, 0), (25, 90), (30, 0)]
  expect faces_in(drawn(three)) == []
  expect faces_in(drawn(three + [(35, 90), (40, 0)])).map(it => (it.nose, it.mouth)) == [(15, 25)]
}

test "a face that's too small to make out isn't found" {
  expect faces_in([0, 9, 0, 9, 0, 9, 0, 9, 0]) == []
}

test "walls, slopes and stairs have no bumps" {
  expect bumps_in([]) == [] and bumps_in([5, 5, 5]) == []
  expect bumps_in([1, 2, 2, 3, 3, 4]) == [] and bumps_in([4, 3, 3, 2]) == []
  expect bumps_in([1, 4, 4, 4, 2, 2, 1]) == [1]
}

// A rough outline, with a corner on every third line.
type Corners = List<u8> where it.size <= 24

test "a face is any run of bumps with only a few strays between its features" (corners: Corners) {
  reaches = drawn(
    [(0, 0)] + List.filled_by(corners.size, i => (3 * i + 3, Int(corners[i]) + (i + 1) % 2 * 300))
  )
  var bumps = List<Int>()
  for at in 1..reaches.size - 1 {
    if reaches[at] > max(reaches[at - 1], reaches[at + 1]) { bumps.push(at) }
  }

  var expected = List<List<Int>>()
  for nose in 0..bumps.size {
    for brow in 0..nose {
      for upper in nose + 1..bumps.size {
        for lower in upper..bumps.size {
          for chin in lower + 1..bumps.size {
            if nose - brow > 3 or upper - nose > 2 or lower - upper > 1 or chin - lower > 2 {
              continue
            }

            if bumps[chin] - bumps[brow] < 20 { continue }
            expected.push([bumps[brow], bumps[nose], bumps[upper], bumps[lower], bumps[chin]])
          }
        }
      }
    }
  }

  found: List<List<Int>> =
    faces_in(reaches).map(it => [it.brow, it.nose, it.upper_lip, it.lower_lip, it.chin])
  expect found.sorted() == expected.sorted()
}
