import ./samples { as_older, first_postcard }

test "an older postcard with no face keeps no gaze, and isn't read a second time" {
  taken = first_postcard(1)
  older = as_older(taken)
  of_the_sky = Postcard { ..older, shot: taken.shot.aimed(0, 55_000, 4000) }
  var gazes = Gazes()
  expect gazes.lacks(older) and gazes.lacks(of_the_sky) and not gazes.lacks(taken)
  for card in [older, of_the_sky] { gazes.add(find_gazes([card], [1])) }
  expect not gazes.lacks(older) and not gazes.lacks(of_the_sky)
  expect gazes.fill_in(older) == taken and gazes.fill_in(of_the_sky) == of_the_sky
}
