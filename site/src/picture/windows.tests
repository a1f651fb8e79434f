import test_tabs { css, wait }
import ../measuring { loads_are_clear }
import ../playing { courtyard, red_line, start, wait_until }

with test_tabs

test "a click on a neighbor hangs their next garment on your line" {
  tab = start()
  tab.click("Bottom")
  tab.point_at(courtyard(), 745.0, 120.0)
  for _ in 0..4 {
    tab.pointer_down()
    tab.pointer_up()
  }

  wait(1s)
  expect tab.count(css("#line-bottom .hung")) == 3
  expect tab.count(css("#window-okafor .hamper rect")) == 0
}

test "a neighbor opens their shutters with a full basket, and hands over only their own" {
  set_time_limit(2m)
  tab = start()
  expect tab.count(css(".caller")) == 1
  wait_until(tab, "10:00")
  expect tab.count(css("#window-lindqvist .hamper rect")) == 4
  tab.click(css("#window-lindqvist .caller"))
  wait(1s)
  expect tab.count(css("#window-lindqvist .hamper rect")) == 3
  expect tab.count(css("#window-okafor .hamper rect")) == 3
}

test "a click on a line's load chooses that line" {
  tab = start()
  tab.click(css("#load-bottom"))
  expect red_line(tab) == :bottom
}

// Friday's gale is on the top two lines from 15:10, and blows laundry furthest over your wall.
test "the loads are clear of laundry that's flapping at your pulleys" {
  set_time_limit(3m)
  tab = start(weekday: "friday")
  wait_until(tab, "15:11")
  for (line, id) in [("Top", 4), ("Middle", 12), ("Bottom", 19)] {
    tab.click(line)
    tab.click(css("#garment-{id}"))
  }

  // By the end of this minute, the gale's front has just passed your pulleys.
  wait_until(tab, "15:26")
  wait(200ms)
  expect tab.count(css(".hung")) == 3 and tab.is_visible("Here it comes!")
  for line in ["Top", "Middle", "Bottom"] {
    tab.click(line)
    for _ in 0..6 {
      tab.press("left")
      expect loads_are_clear(tab)
    }
  }
}
