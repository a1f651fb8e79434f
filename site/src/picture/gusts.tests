import test_tabs { BrowserTab, css, wait }
import ../playing { choose, is_within, laundry_space, loads_are_clear, start }
import ../rules/rope

with test_tabs

// Wednesday's first wind has a label for every line, and is in sight from 8:37.
fn wind_in_sight() -> BrowserTab {
  tab = start(weekday: "wednesday")
  wait(12s)
  expect tab.count(css(".wind-tag")) == 3
  tab
}

fn labels_are_clear(tab: BrowserTab) -> Bool {
  labels = tab.bounding_boxes(css(".wind-tag"))
  not tab.bounding_boxes(css(".hung")).any(item => labels.any(it => it.overlaps(item)))
}

test "the wind's label is clear of a sheet at the far end of its line" {
  set_time_limit(2m)
  tab = wind_in_sight()
  choose(tab, [0])
  for _ in 0..14 { tab.press("right") }
  expect labels_are_clear(tab)
}

// A sheet reaches furthest down, and a sock's tag furthest toward the wall.
test "all the way round any line, laundry and its tags are clear of labels and of a phone's notices" {
  set_time_limit(3m)
  tab = wind_in_sight()
  tab.click(each("Top", "Middle", "Bottom"))
  for id in [0, 2] {
    choose(tab, [id])
    tab.press("a")
  }

  expect tab.count(css(".warning")) == 2
  space = laundry_space(tab)
  for _ in 0..rope.length / 24 {
    tab.press("right")
    expect labels_are_clear(tab) and loads_are_clear(tab)
    expect tab.bounding_boxes(css(".hung")).all(it => is_within(it, space))
  }
}
