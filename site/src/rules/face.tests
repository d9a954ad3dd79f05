import ./profiles { drawn, handsome }

test "each landmark of a profile is found" {
  expect faces_in(drawn(handsome)).has(Face {
    brow: 30,
    bridge: 42,
    nose: 75,
    under_nose: 86,
    upper_lip: 94,
    mouth: 100,
    lower_lip: 106,
    crease: 115,
    chin: 130,
  })
}

test "it takes four bumps to make a face" {
  three: List<(Int, Int)> = [(0, 0), (5, 90), (10, 0), (15, 90), (20, 0), (25, 90), (30, 0)]
  expect faces_in(drawn(three)) == []
  expect faces_in(drawn(three + [(35, 90), (40, 0)])).map(it => (it.nose, it.mouth)) == [(15, 25)]
}

test "a face that's too small to make out isn't found" {
  expect faces_in([0, 9, 0, 9, 0, 9, 0, 9, 0]) == []
}

test "walls, slopes and stairs have no bumps" {
  expect bumps_in([]) == [] and bumps_in([5, 5, 5]) == []
  expect bumps_in([1, 2, 2, 3, 3, 4]) == [] and bumps_in([4, 3, 3, 2]) == []
  expect bumps_in([1, 4, 4, 4, 2, 2, 1]) == [1]
}
