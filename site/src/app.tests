import test_tabs
import ./playing { start }

with test_tabs

test "clicking about at random breaks nothing" {
  set_time_limit(3m)
  tab = start(weekday: "friday")
  tab.run_random_steps(60)
}
