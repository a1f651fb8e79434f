import test_tabs { css }
import ./playing { start, wait_until }

with test_tabs

test "a new basket is announced, and starting over announces nothing" {
  tab = start(weekday: "thursday")
  wait_until(tab, "8:31")
  expect tab.is_visible("Mrs. Okafor has a basket for you.") and tab.count(css(".toast")) == 1
  wait_until(tab, "8:45")
  for button in ["Pause and help", "Start over"] { tab.click(button) }
  wait_until(tab, "8:02")
  expect tab.count(css(".toast")) == 0
}

test "sound stays off after a reload" {
  tab = start()
  expect tab.attribute("Sound", "aria-pressed") == "true"
  tab.click("Sound")
  tab.reload()
  tab.click("Start Monday")
  expect tab.attribute("Sound", "aria-pressed") == "false"
}
