import vectors { vec2 }
import ../land/solid { Solid }
import ./camera { sight }
import ./profiles { altered, handsome }
import ./statues { district_of, portrait, statue, trunk }

const wall: List<(Int, Int)> = [(0, 1000), (159, 1000)]

fn fate_among(solids: [Solid]) -> Fate {
  district = district_of(solids)
  fate(district, portrait, sight(district, portrait), sight(district, portrait.after(10_000)))
}

fn fate_of(today: [(Int, Int)], later: [(Int, Int)]) -> Fate { fate_among([statue(today, later)]) }

test "faces come, go and stay" {
  expect fate_of(wall, wall) == :blank
  expect fate_of(wall, handsome) == :emerged
  expect fate_of(handsome, wall) == :vanished
  expect fate_of(handsome, handsome) == :steadfast
  expect fate_of(altered(42, 1448), handsome) == :improved
}

test "the feature that lost the most is the one that's named" {
  expect fate_of(handsome, altered(42, 1448)) == :brow_worn
  expect fate_of(
    altered(75, 1950),
    altered(75, 1740).map(it => if it.0 == 94 { (94, 1580) } else { it }),
  ) == :nose_worn
  expect fate_of(handsome, altered(106, 1520)) == :lips_worn
  expect fate_of(handsome, altered(130, 1440)) == :chin_worn
}

test "a face that looks the other way is another face" {
  east = sight(district_of([statue(handsome, handsome)]), portrait)
  west = sight(district_of([statue(handsome, handsome, east: -1.0)]), portrait)
  expect change(east, west) == :upstaged
}

test "it's the same face only on the same crag, looking the same way, from about the same place" {
  face = statue(handsome, handsome)

  // The face is 0.31 of this frame long, and its nose is in the middle.
  shot = portrait.turned(0.2227, 0.0).zoomed(0.5)
  young = sight(district_of([face]), shot)
  expect change(young, sight(district_of([face]), shot.turned(0.09, 0.0))) == :steadfast
  expect change(young, sight(district_of([face]), shot.turned(0.12, 0.0))) == :upstaged

  on_another = district_of([Solid { ..face, foot: vec2(0.0, -100.0) }, face])
  expect change(young, sight(on_another, shot)) == :upstaged

  facing_west = district_of([statue(handsome, handsome, east: -1.0)])
  expect change(young, sight(facing_west, portrait.turned(-0.2227, 0.0).zoomed(0.5))) == :upstaged
}

test "a change of three marks is worth a remark, and one of two isn't" {
  // These brows have 90 and 85 percent of the overhang that they need, so they earn 18 and 17.
  (two_less, three_less) = (altered(42, 1405), altered(42, 1411))
  expect fate_of(handsome, two_less) == :steadfast and fate_of(two_less, handsome) == :steadfast
  expect fate_of(handsome, three_less) == :brow_worn and fate_of(three_less, handsome) == :improved
}

const weathers_work = [
  Fate.emerged,
  :vanished,
  :upstaged,
  :outshone,
  :improved,
  :brow_worn,
  :nose_worn,
  :lips_worn,
  :chin_worn,
]

// The trunk stands at each place across the profile, and reaches to its throat, its nose or its
// brow.
test "a rock that hasn't changed is never said to have, whatever the pines do" {
  (today, later) = (each(0.0, 11.0, 14.0, 30.0), each(0.0, 11.0, 14.0, 30.0))
  face = statue(handsome, handsome)
  for step in -12..=20 {
    pine = trunk(F64(step) / 10.0, today: today, later: later)
    expect not weathers_work.has(fate_among([face, pine]))
  }
}

test "pines are named only where they make the difference" {
  (lasting, doomed) = (statue(handsome, handsome), statue(handsome, wall))
  expect fate_among([lasting, trunk(1.78, today: 0.0)]) == :overgrown
  expect fate_among([lasting, trunk(1.78, later: 0.0)]) == :uncovered
  expect fate_among([lasting, trunk(1.78)]) == :blank
  expect fate_among([lasting, trunk(1.95, today: 0.0)]) == :steadfast
  expect fate_among([doomed, trunk(1.78, today: 0.0)]) == :vanished
}

// Her face is the best in the frame today, and the other rock's comes later.
test "a face is said to be gone just when it would be with no other rock in the frame" {
  plain = altered(42, 1448)
  (later, rival) = (each(wall, plain, handsome), each(wall, plain, handsome))
  (east, rival_east) = (each(1.0, -1.0), each(1.0, -1.0))
  hers = Solid { ..statue(handsome, later, east), foot: vec2(-4.0 * east, 100.0) }
  other = Solid { ..statue(wall, rival, rival_east), foot: vec2(4.0 * east, 103.0) }
  is_gone = sight(district_of([hers]), portrait.after(10_000)) is none
  expect (fate_among([hers, other]) is :vanished | :upstaged) == is_gone
}

// Two profiles at half their size, on one edge. Hers is the upper one if `is_above`.
fn edge_of(hers: [(Int, Int)], other: [(Int, Int)], is_above: Bool) -> List<(Int, Int)> {
  (upper, lower) = if is_above { (hers, other) } else { (other, hers) }
  upper.map(it => (it.0 / 2, it.1 / 2 + 600)) + lower.map(it => (it.0 / 2 + 80, it.1 / 2 + 600))
}

test "a face is said to be gone just when it would be with nothing else on its edge" {
  faces = [wall, altered(130, 1440), altered(42, 1448), handsome]
  (later, rival) = (faces[each(0..4)], faces[each(0..4)])
  (is_above, east) = (each(true, false), each(1.0, -1.0))
  today = edge_of(handsome, wall, is_above)
  alone = district_of([statue(today, edge_of(later, wall, is_above), east)])
  is_gone = sight(alone, portrait.after(10_000)) is none
  expect is_gone == (later == wall)
  news = fate_among([statue(today, edge_of(later, rival, is_above), east)])
  expect (news is :vanished | :upstaged) == is_gone
}

// Each of these scores much the same in both ages, and has pines in front of it.
test "a feature's heavy loss is put down to the pines only if it's their doing" {
  (number, pace, pan, tilt, field, news) = each(
    // The nose loses 6, and would lose 5 with no pines.
    (19, 567, 254_373, 1911, 12_289, Fate.nose_worn),
    // The chin loses 10, and would lose 1. The score goes from 76 to 75.
    (11, 874, 294_363, 792, 7342, Fate.changed_by_pines),
    // With no pines, the score itself would have risen, from 43. It goes from 50 to 52.
    (19, 1828, 116_620, 1453, 26_974, Fate.changed_by_pines),
  )

  (district, shot) =
    (District(number), Framing { district: number, years: 0, pace, pan, tilt, field })
  expect fate(district, shot, sight(district, shot), sight(district, shot.after(10_000))) == news
}
