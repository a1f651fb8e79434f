import test_tabs { BrowserTab, css }
import ../measuring { are_apart, boxes, is_within, laundry_space, loads_are_clear }
import ../playing { choose, press_times, start, wait_until }
import ../rules/rope

with test_tabs

// Wednesday's first wind has a label for every line, and is in sight from 8:37.
fn wind_in_sight() -> BrowserTab {
  tab = start(weekday: "wednesday")
  wait_until(tab, "8:40")
  expect tab.count(css(".wind-label")) == 3
  tab
}

// These are halfway from the first, third and fifth sills to the windows below them.
expect Line.all.map(label_y) == [179, 411, 643]

test "the wind's label is clear of a sheet at the far end of its line" {
  set_time_limit(2m)
  tab = wind_in_sight()
  choose(tab, [0])
  press_times(tab, "right", 14)
  expect are_apart(boxes(tab, ".wind-label"), boxes(tab, ".hung"))
}

// A sheet reaches furthest down, and a sock's tag furthest toward the wall.
test "all the way round any line, laundry and its tags are clear of labels and of a phone's notices" {
  set_time_limit(3m)
  tab = wind_in_sight()
  tab.click(each("Top", "Middle", "Bottom"))
  for id in [0, 2] {
    choose(tab, [id])
    tab.press("a")
  }

  expect tab.count(css(".tag")) == 2
  space = laundry_space(tab)
  for _ in 0..rope.length / 24 {
    tab.press("right")
    expect are_apart(boxes(tab, ".wind-label"), boxes(tab, ".hung")) and loads_are_clear(tab)
    expect boxes(tab, ".hung").all(it => is_within(it, space))
  }
}
