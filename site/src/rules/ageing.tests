import ./camera { sight }
import ./framing { Framing }
import ./profiles { altered, handsome }
import ./statues { district_of, portrait, statue }

const wall: List<(Int, Int)> = [(0, 1000), (159, 1000)]

fn fate_of(today: [(Int, Int)], later: [(Int, Int)]) -> Fate {
  district = district_of([statue(today, later)])
  fate(sight(district, portrait), sight(district, Framing { ..portrait, years: 10_000 }))
}

test "faces come, go and stay" {
  expect fate_of(wall, wall) == :blank
  expect fate_of(wall, handsome) == :emerged
  expect fate_of(handsome, wall) == :vanished
  expect fate_of(handsome, handsome) == :steadfast
  expect fate_of(altered(42, 1448), handsome) == :improved
}

test "the feature that lost the most is the one that's named" {
  expect fate_of(handsome, altered(42, 1448)) == :brow_worn
  expect fate_of(
    altered(75, 1950),
    altered(75, 1740).map(it => if it.0 == 94 { (94, 1580) } else { it }),
  ) == :nose_worn
  expect fate_of(handsome, altered(106, 1520)) == :lips_worn
  expect fate_of(handsome, altered(130, 1440)) == :chin_worn
}

test "a face that looks the other way is another face" {
  east = sight(district_of([statue(handsome, handsome)]), portrait)
  west = sight(district_of([statue(handsome, handsome, east: -1.0)]), portrait)
  expect fate(east, west) == :upstaged
}
