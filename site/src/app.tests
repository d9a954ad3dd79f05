// The page as a whole. AGENTS.md says where the tests of each part go.
import test_tabs
import ./hiker { set_out }

with test_tabs

test "random use doesn't break the page" {
  set_time_limit(10m)
  tab = set_out()
  tab.set_frame_rate(2)
  tab.run_random_steps(40)
}
