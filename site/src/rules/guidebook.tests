test "there are 717 entries, from 7 to 12 in a district, and every Old Man has one" {
  expect chapters.sum(it => it.size) == 717
  expect chapters.map(it => it.size).min() == 7 and chapters.map(it => it.size).max() == 12
  expect chapters.all(entries => entries.any(it => it.crag == 0))
}

test "at every entry's framing, the camera reports its crag, its name and its par" {
  set_time_limit(5m)
  district = District(each(1..=district_count))
  for entry in entries_in(district.number) {
    seen = sight(district, entry.shot(district)) else panic("no face")
    expect (seen.crag, seen.score()) == (entry.crag, entry.par)
    expect entry.face_name(district) == local_name(district, seen)
  }
}
