import test_tabs { css }
import ./playing { choose, open_with, press_times, start, wait_until }

with test_tabs

test "README.md's example returns a first basket" {
  tab = open_with(`{"has_sound": false}`)
  tab.click("Start Monday")
  press_times(tab, "w", 3)
  wait_until(tab, each("8:00", "8:09"))
  press_times(tab, "right", 10)
  wait_until(tab, "9:20")
  expect tab.count(css(".hung .dry")) == 3
  choose(tab, [0, 1, 2])
  expect tab.texts(css(".basket.owner-okafor p")) == ["Returned"]
}

test "clicking about at random breaks nothing" {
  set_time_limit(3m)
  tab = start(weekday: "friday")
  tab.run_random_steps(60)
}
