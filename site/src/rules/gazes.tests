import ./walk { trailhead }

const view = trailhead(District(1))
const taken = Postcard(District(1), view, sight(District(1), view) else panic("no face"))
const older = Postcard { ..taken, gaze: none }

test "an older postcard with no face keeps no gaze, and isn't read a second time" {
  of_the_sky = Postcard { ..older, shot: view.aimed(0, 55_000, 4000) }
  var gazes = Gazes()
  expect gazes.lacks(older) and gazes.lacks(of_the_sky) and not gazes.lacks(taken)
  for card in [older, of_the_sky] { gazes.add(find_gazes([card], [1])) }
  expect not gazes.lacks(older) and not gazes.lacks(of_the_sky)
  expect gazes.fill_in(older) == taken and gazes.fill_in(of_the_sky) == of_the_sky
}
