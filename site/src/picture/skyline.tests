import test_tabs { css, wait }
import ../measuring { are_all_apart, boxes }
import ../playing { start, wait_until }

// Nothing is pinned, so Wednesday's first three gusts take everything between them.
test "on the telephone wire, no sheet hides what's beside it" with test_tabs {
  set_time_limit(2m)
  tab = start(weekday: "wednesday")
  for time in ["9:06", "11:20", "13:33"] {
    wait_until(tab, time)
    for line in ["Top", "Middle", "Bottom"] {
      tab.click(line)
      for key in ["w", "a", "w", "a", "w", "a"] { tab.press(key) }
    }
  }

  // The day ends early, when the gust at 14:15 has taken the last of them.
  wait_until(tab, "14:15")
  wait(12s)
  on_wire = boxes(tab, ".perch-wire .hem")
  expect on_wire.size == 11 and tab.count(css(".perch-wire .cut-sheet")) > 0
  expect are_all_apart(on_wire)
}

// The church and the town hall stand 250 from the wire's middle.
test "whatever is on the wire hangs side by side, and is made smaller only if it's crowded" (
  kinds: List<Kind>,
) {
  var covered = List<(F64, F64)>()
  for place, kind in kinds {
    (middle, scale) = spot_on_wire(kinds, place)
    half = F64(kind.width) * scale / 2.0
    (left, right) = (middle - half, middle + half)
    expect -250.0 < left < right < 250.0 and (scale == 0.48 or kinds.size > 7)
    expect covered.all(other => other.1 < left or right < other.0)
    covered.push((left, right))
  }
}
