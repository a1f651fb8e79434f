import test_tabs { css, role, wait }
import ../playing { start, wait_until }

with test_tabs

test "a click on a neighbor hangs their next garment on your line" {
  tab = start()
  tab.click("Bottom")
  tab.point_at(role(:img, "The courtyard"), 745.0, 120.0)
  for _ in 0..4 {
    tab.pointer_down()
    tab.pointer_up()
  }

  wait(1s)
  expect tab.count(css("#line-bottom .hung")) == 3
  expect tab.count(css("#window-okafor .hamper rect")) == 0
}

test "a neighbor opens their shutters with a full basket, and hands over only their own" {
  set_time_limit(2m)
  tab = start()
  expect tab.count(css(".caller")) == 1
  wait_until(tab, "10:00")
  expect tab.count(css("#window-lindqvist .hamper rect")) == 4
  tab.click(css("#window-lindqvist .caller"))
  wait(1s)
  expect tab.count(css("#window-lindqvist .hamper rect")) == 3
  expect tab.count(css("#window-okafor .hamper rect")) == 3
}
