import test_tabs
import ./player { play }

with test_tabs

test "the page survives random use" {
  set_time_limit(120s)
  play("Mellifera", 0s).run_random_steps(60)
}
