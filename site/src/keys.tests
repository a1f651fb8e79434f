import test_tabs { css, wait }
import ./playing { across, start }

with test_tabs

test "the keys hang, reel, pin and take in" {
  tab = start()
  for key in [
    "up", "w", "w", "right", "right", "left", "down", "down", "down", "w", "d", "d", "a",
  ] {
    tab.press(key)
  }

  wait(1s)
  expect [0, 1, 2].map(id => across(tab, id)) == [137, 84, 60]
  expect tab.count(css("#line-top .pin")) == 2 and tab.count(css("#line-bottom .pin")) == 2
  tab.press("s")
  expect tab.count(css("#line-bottom .hung")) == 0 and tab.is_visible("6 spare pins")
}
