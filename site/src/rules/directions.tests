import ./guidebook { entries_in }

fn to_hob_edge(pace: Pace, pan: Bearing = 0, field: Int = 60_000) -> Text {
  from = Framing { district: 1, years: 0, pace, pan, tilt: 0, field }
  direction_to(entries_in(1)[0], District(1), from).words()
}

test "she's sent the shorter way, and on if they tie, until she's within ten paces" {
  expect [222, 2160, 2159, 949, 971].map(pace => to_hob_edge(pace)) == [
    "Walk on 738 paces",
    "Walk on 1200 paces",
    "Walk back 1199 paces",
    "Walk on 11 paces",
    "Walk back 11 paces",
  ]

  expect to_hob_edge(each(950, 970)) == "Turn right"
}

// From the author's spot, the crag's bearing is 76,351.
test "she's turned the shorter way, and right if they tie, until the crag is in the frame" {
  (pan, words) = each(
    (46_300, "Turn right"),
    (46_350, "Turn right"),
    (46_351, "This is the place"),
    (46_400, "This is the place"),
    (106_351, "This is the place"),
    (106_352, "Turn left"),
    (120_000, "Turn left"),
    (256_350, "Turn left"),
    (256_351, "Turn right"),
  )

  expect to_hob_edge(960, pan: pan) == words
}

test "the bearing is from where she stands, and not from the author's spot" {
  pan = close_up_from(District(1), 950, entries_in(1)[0].crag).pan
  away = if pan > 76_351 { 2000 } else { -2000 }
  expect to_hob_edge(950, pan: pan + away, field: 4000) == "This is the place"
  expect to_hob_edge(960, pan: pan + away, field: 4000) != "This is the place"
}
