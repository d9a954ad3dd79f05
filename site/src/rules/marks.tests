import ./profiles { altered, drawn, handsome }

fn marks_of(corners: [(Int, Int)]) -> Marks? { best_likeness(drawn(corners))?.marks }

const perfect = Marks { brow: 20, nose: 20, lips: 20, chin: 20, framing: 20 }

test "a handsome profile loses only a mark for filling too much of the frame" {
  // It takes up 625 thousandths, which is 375/400 of the way back from far too much.
  expect marks_of(handsome) == Marks { ..perfect, framing: 19 }
  expect marks_of(handsome)?.score() == 99
}

test "a weak feature loses its own marks and no others" {
  // The face is 1600 long, so 52 is 32 thousandths, or half of the 65 that a brow needs.
  expect marks_of(altered(42, 1448)) == Marks { ..perfect, brow: 10, framing: 19 }

  // A chin that juts by 11 thousandths has a fifth of the 55 that it needs.
  expect marks_of(altered(115, 1482)) == Marks { ..perfect, chin: 4, framing: 19 }
}

test "without a brow or a nose there's no face" {
  expect marks_of(altered(42, 1520)) is none
  expect marks_of(altered(75, 1510)) is none
}

test "without a chin, the lower lip has to do for one" {
  best = best_likeness(drawn(altered(130, 1390))) else panic("no face")
  expect (best.face.mouth, best.face.chin) == (94, 106) and best.marks.score() == 69
}

test "lips that stick out past the nose are no face" { expect marks_of(altered(94, 1900)) is none }

test "the same features in the wrong order are no face" {
  expect best_likeness(drawn(handsome).reversed()) is none
}

test "the teeth of a saw are no face" {
  tooth = each(30, 120, 400)
  expect marks_of(List.filled_by(15, i => (i * 11, 1000 + i % 2 * tooth))) is none
}

test "a face is judged the same wherever it is in the frame" (shift: u8) {
  reaches = drawn(handsome)
  moved: List<Reach> = reaches.map(reach => reach - Int(shift))
  expect best_likeness(moved) == best_likeness(reaches)
}

test "a face is still found when its corners are knocked about" (knocks: [u8; 11]) {
  corners = List.filled_by(11, i => (handsome[i].0, handsome[i].1 + Int(knocks[i]) / 8))
  face = best_likeness(drawn(corners))?.face else panic("no face")
  expect [face.brow, face.nose, face.mouth, face.chin] == [30, 75, 100, 130]
}

test "any outline at all is either passed or refused" (corners: List<Reach>) {
  reaches = drawn([(0, 0)] + List.filled_by(corners.size, i => (i * 4 + 4, Int(corners[i]))))
  expect (best_likeness(reaches)?.marks.score() else pass_mark) >= pass_mark
}

test "the boldest feature is the one that's exaggerated" {
  (line, reach, feature) = each(
    (30, 1580, Feature.brow),
    (75, 2100, Feature.nose),
    (94, 1690, Feature.lips),
    (115, 1280, Feature.chin),
  )
  expect best_likeness(drawn(altered(line, reach)))?.boldest == feature
}

test "each feature has to earn 4, and the four together 30, whatever the framing earns" {
  weakest = Marks { brow: 4, nose: 4, lips: 4, chin: 18, framing: 0 }
  expect weakest.pass() and not Marks { ..weakest, chin: 17, framing: 20 }.pass()
  expect not Marks { ..perfect, brow: 3 }.pass() and not Marks { ..perfect, nose: 3 }.pass()
  expect not Marks { ..perfect, lips: 3 }.pass() and not Marks { ..perfect, chin: 3 }.pass()
}
