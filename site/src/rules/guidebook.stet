// The guidebook, which says where each of a district's better crags looks its best.
import ../land/district { District, DistrictNumber, district_count }
import ../land/trail { Pace }
import ./camera { sight }
import ./framing { Framing }
import ./marks { Score }
import ./names { local_name }
import ./walk { close_up, trailhead }

// The `pace` is where the author stood, and the `par` is what the camera gave there.
pub data Entry { district: DistrictNumber, crag: Size, pace: Pace, par: Score }

// A line for each district, with the crag, pace and par of each entry. survey.stet works those out.
const printed: Str = embed "guidebook.txt"
const chapters = List.filled_by(district_count, i => read_line(i + 1, printed.lines()[i]))

fn read_line(district: DistrictNumber, line: Str) -> List<Entry> {
  line.words().list().map(word => {
    [crag, pace, par] =
      word.split(',').list().filter_map(it => it.to_int()) else panic("can't read {word}")
    Entry { district, crag, pace, par }
  })
}

// Highest par first, and then by the crag's name. They depend on nothing but the district.
pub fn entries_in(number: DistrictNumber) -> List<Entry> uses nothing { chapters[number - 1] }

// What tapping a crag gives, today, from a pace of the trail.
pub fn close_up_from(district: District, pace: Pace, crag: Size) -> Framing {
  claim result.district == district.number and result.years == 0 and result.pace == pace

  close_up(district, Framing { ..trailhead(district), pace }, crag)
}

// The author's framing.
pub fn Entry.shot(self, district: District) -> Framing {
  require district.number == @district

  close_up_from(district, @pace, @crag)
}

// The camera is asked for the name, so that an entry can't be shown unless the camera bears it out.
pub fn Entry.face_name(self, district: District) -> Text {
  claim sight(district, @shot(district)) is some(seen)
    and seen.crag == @crag
    and seen.score() == @par
    and result == local_name(district, seen)

  match sight(district, @shot(district)) {
    some(seen) if seen.crag == @crag and seen.score() == @par => local_name(district, seen)
    else => panic("the guidebook is out of date")
  }
}
