test "a district has twelve named crags, and nothing overlaps or blocks the trail" (
  number: DistrictNumber,
) {
  district = District(number)
  expect Set.of(district.crags.map(crag => crag.name)).size == 12
  path = district.trail.spots(200)
  for i, solid in district.solids {
    expect not is_near(path, solid.foot, solid.radius + 20.0)
    expect district.solids[..i].all(
      it => (it.foot - solid.foot).length() > it.radius + solid.radius
    )
  }
}

test "a number always gives the same district, and the next gives another" {
  expect District(7).solids == District(7).solids
  expect District(7).crags != District(8).crags
}
