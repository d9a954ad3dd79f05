import test_tabs { TestColor, css, wait }
import ./hiker { set_out }
import ./land/district { District }
import ./rules/camera { sight }
import ./rules/walk

with test_tabs

test "the pencil marks each feature where the painted rock meets the sky, until it's put away" {
  set_time_limit(5m)
  district = District(1)
  seen = sight(district, walk.close_up(district, walk.trailhead(district), 0)) else panic("no face")
  face = seen.likeness.face
  tab = set_out()
  tab.click(css(".viewfinder"))
  wait(2s)
  spots = [face.brow, face.nose, face.upper_lip, face.chin].map(
    at => vec2(640.0, 400.0) + seen.point(at) * 544.0
  )
  outward = 5.0 * seen.gaze.axes().1.x
  for spot in spots {
    expect tab.color_at(css("#pencil"), spot.x, spot.y)
      == TestColor { r: 210, g: 69, b: 42, a: 255 }
    rock = tab.color_at(css("#landscape"), spot.x - outward, spot.y)
    sky = tab.color_at(css("#landscape"), spot.x + outward, spot.y)
    expect rock.r > rock.g and sky.b > rock.b + 20
  }

  tab.click("Pencil")
  expect tab.color_at(css("#pencil"), spots[1].x, spots[1].y).a == 0
}

test "in ten thousand years, a dotted line shows where the nose was" {
  set_time_limit(5m)
  district = District(1)
  young =
    sight(district, walk.close_up(district, walk.trailhead(district), 0)) else panic("no face")
  tip = vec2(640.0, 400.0) + young.point(young.likeness.face.nose) * 544.0
  tab = set_out()
  tab.set_reduced_motion(true)
  tab.click(css(".viewfinder"))
  tab.press("t")
  wait(500ms)
  expect [-2.0, -1.0, 0.0, 1.0].any(aside => {
    dot = tab.color_at(css("#pencil"), tip.x + aside, tip.y)
    dot.a > 0 and dot.r > 2 * dot.g
  })

  air = tab.color_at(css("#landscape"), tip.x - 5.0, tip.y)
  expect air.b > air.r
}
