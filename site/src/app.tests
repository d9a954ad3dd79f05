// The page as a whole. AGENTS.md says where the tests of each part go.
import test_tabs { css, wait }
import ./hiker { finder, score, set_out }
import ./rules/samples { old_man }

with test_tabs

test "README.md's example runs as shown" {
  set_time_limit(5m)
  tab = set_out()
  expect tab.texts(css(".readout h2")) == [old_man] and score(tab) == "71"
  tab.click(finder)
  wait(1s)
  expect score(tab) == "86"
  tab.press("p")
  expect tab.is_visible("{old_man} is in your album.")
  tab.press("b")
  for step in [css(".postcard"), "Return in 10,000 years"] { tab.click(step) }
  wait(3300ms)
  expect score(tab) == "72" and tab.has_text(css(".history"), "The frost has been at its nose.")
  tab.press("b")
  tab.click(css(".postcard"))
  expect tab.texts(css("figcaption")) == ["Today: 86 of 100", "In 10,000 years: 72 of 100"]
}

test "random use doesn't break the page" {
  set_time_limit(10m)
  tab = set_out()
  tab.set_frame_rate(2)
  tab.run_random_steps(40)
}
