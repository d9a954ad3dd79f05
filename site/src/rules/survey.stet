// How the guidebook's author found its entries. That takes 720 readings for each district, so the
// page never does it. It has the results in guidebook.txt, which a test compares with these.
import ../land/district { District, DistrictNumber }
import ../land/trail { Pace, paces }
import ./camera { sight }
import ./framing { short_way }
import ./guidebook { Entry, close_up_from }
import ./marks { Score }

const paces_between_stops = 40
const lowest_par = 60

// Highest par first, and then by the crag's name.
pub fn survey(district: District) -> List<Entry> uses nothing {
  // It never promises what the camera won't give.
  claim every entry in result {
    sight(district, close_up_from(district, entry.pace, entry.crag)) is some(seen)
      and seen.crag == entry.crag
      and seen.score() == entry.par
  }

  claim every entry in result { entry.par >= 60 and best_stop(district, entry.crag) == entry }
  claim every crag in 0..district.crags.size {
    if best_stop(district, crag) is some(best) and best.par >= 60 { result.has(best) }
  }

  var entries = List<Entry>()
  for crag in 0..district.crags.size {
    if best_stop(district, crag) is some(best) and best.par >= lowest_par { entries.push(best) }
  }

  entries.sorted_by(entry => (100 - entry.par, district.crags[entry.crag].name[..]))
}

// A tie goes to the stop that's nearest to the crag's lookout, and then to the lower.
fn best_stop(district: District, crag: Size) -> Entry? {
  claim if result is some(best) {
    best.district == district.number
      and best.crag == crag
      and best.pace % 40 == 0
      and reading(district, best.pace, crag) == best.par
  }

  claim every stop in 0..60 {
    if reading(district, 40 * stop, crag) is some(score) {
      result is some(best) and score <= best.par
    }
  }

  lookout = district.crags[crag].lookout
  var found = List<Entry>()
  for stop in 0..paces / paces_between_stops {
    invariant every earlier in 0..stop {
      if reading(district, 40 * earlier, crag) is some(score) {
        any it in found { it.par == score }
      }
    }

    pace = stop * paces_between_stops
    par = reading(district, pace, crag) else continue
    found.push(Entry { district: district.number, crag, pace, par })
  }

  found.min_by(it => (100 - it.par, short_way(lookout, it.pace, paces).abs(), it.pace))
}

// A close-up of one crag may show a better face on another, which doesn't count.
fn reading(district: District, pace: Pace, crag: Size) -> Score? {
  claim match sight(district, close_up_from(district, pace, crag)) {
    some(seen) if seen.crag == crag => result == seen.score()
    else => result is none
  }

  seen = try sight(district, close_up_from(district, pace, crag))
  if seen.crag == crag { seen.score() } else { none }
}

// A district's line of guidebook.txt.
pub fn printed_line(number: DistrictNumber) -> Text {
  survey(District(number)).map(it => "{it.crag},{it.pace},{it.par}").join(" ")
}
