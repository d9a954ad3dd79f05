import ../land/district { district_count }
import ./guidebook { entries_in }
import ./names { local_name }

fn crag_named(district: District, name: Str) -> Size {
  district.crags.find_where(it => it.name == name) else panic("no such crag")
}

test "Winder Fells has nine entries, each with the author's framing" {
  district = District(1)
  expect survey(district).map(entry => {
    shot = entry.shot(district)
    (entry.face_name(district), Int(entry.par), [shot.pace, shot.pan, shot.tilt, shot.field])
  })
    == [
      ("The Sleeping Witch of Hob Edge", 93, [960, 76_351, 4071, 16_163]),
      ("The Old Man of Beacon Crag", 87, [920, 350_810, 13_500, 22_084]),
      ("The Bishop of Jackdaw Crag", 83, [1480, 209_811, 20_038, 28_945]),
      ("The Viking of Curlew Pike", 80, [1640, 51_313, 4049, 7316]),
      ("The Sleeping Viking of Fox Scar", 78, [1720, 301_415, 7257, 31_339]),
      ("The Sleeping Duchess of Ling Edge", 77, [2280, 291_270, 5944, 24_653]),
      ("The King of Tinker Pike", 66, [1840, 52_795, 4849, 8763]),
      ("The Squire of Gallows Pike", 62, [800, 149_532, 19_717, 32_877]),
      ("The Squire of Hart Pike", 60, [120, 194_057, 15_289, 24_546]),
    ]
}

test "its other crags fall short of 60, or have no face" {
  district = District(1)
  expect best_stop(district, crag_named(district, "Kestrel Pike"))?.par == 57
  expect best_stop(district, crag_named(district, "Rowan Pike"))?.par == 41
  expect best_stop(district, crag_named(district, "Raven Crag")) is none
}

test "a tie goes to the pace that's nearest the lookout either way round, and then to the lower" {
  var district = District(1)
  tinker = crag_named(district, "Tinker Pike")
  rival = sight(district, close_up_from(district, 1800, tinker)) else panic("no face")
  expect (local_name(district, rival), rival.score()) == ("The Duchess of Tinker Pike", 66)
  expect district.crags[tinker].lookout == 268
  (lookout, pace) = each((268, 1840), (619, 1840), (620, 1800), (1820, 1800), (1821, 1840))
  district.crags[tinker].lookout = lookout
  expect best_stop(district, tinker)?.pace == pace
}

test "entries with the same par are in the order of their crags' names" {
  district = District(3)
  entries = survey(district)
  expect entries.size == 11
  expect entries.filter(it => it.par == 82).map(it => district.crags[it.crag].name)
    == ["Beacon Tor", "Hart Scar", "Wether Rigg"]
}

test "the printed guidebook is just what a survey of each district finds" {
  set_time_limit(10m)
  number = each(1..=district_count)
  expect entries_in(number) == survey(District(number))
}
