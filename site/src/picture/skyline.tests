import test_tabs { css, wait }
import ../playing { choose, start }

// The pins run out before the socks, so Wednesday's squall at 14:15 takes everything.
test "on the telephone wire, no sheet hides what's beside it" with test_tabs {
  set_time_limit(2m)
  tab = start(weekday: "wednesday")
  wait(100s)
  for (line, ids) in [("Top", [0, 1, 4, 8, 5]), ("Middle", [9, 13, 14, 10, 15])] {
    tab.click(line)
    choose(tab, ids)
  }

  choose(tab, [2, 3, 6, 7, 11, 12, 16, 17])
  wait(25s)
  on_wire = tab.bounding_boxes(css(".perch-wire .hem"))
  expect on_wire.size == 11 and tab.count(css(".perch-wire .cut-sheet")) > 0
  for i, box in on_wire { expect not on_wire[..i].any(it => it.overlaps(box)) }
}
