import test_tabs { BoundingBox, BrowserTab, css, wait }
import ../playing { choose, drawn_x, start, wait_until }

with test_tabs

fn press_times(tab: BrowserTab, key: Str, times: Int) {
  for _ in 0..times { tab.press(key) }
}

// The tags and badges that are inside what a selector matches.
fn labels(tab: BrowserTab, selector: Str) -> List<BoundingBox> {
  tab.bounding_boxes(css("{selector} :is(.warning rect, .dial, .dry circle)"))
}

fn cloth_of(tab: BrowserTab, id: Int) -> BoundingBox { tab.bounding_box(css("#hung-{id} .hem")) }

fn are_apart(these: [BoundingBox], those: [BoundingBox]) -> Bool {
  not these.any(one => those.any(it => it.overlaps(one)))
}

// Whether a garment's labels touch it, and touch neither the other garment nor that one's labels.
fn has_own_labels(tab: BrowserTab, id: Int, other: Int) -> Bool {
  own = labels(tab, "#hung-{id}")
  cloth = cloth_of(tab, id)
  are_apart(own, labels(tab, "#hung-{other}") + [cloth_of(tab, other)])
    and own.all(it => it.overlaps(cloth))
}

test "a sheet on a back strand keeps its tag and badge off the sheet above it" {
  set_time_limit(2m)
  (line, tags) = each(("Top", 1), ("Middle", 0))
  tab = start(weekday: "wednesday")
  tab.click(line)
  choose(tab, [2, 3, 0])
  tab.press("d")
  press_times(tab, "right", 7)
  tab.press("down")
  choose(tab, [1])
  press_times(tab, "left", 12)
  wait_until(tab, "8:45")
  expect drawn_x(tab, 0) == 160 + 228 and drawn_x(tab, 1) == 160 + 228
  expect tab.count(css("#hung-0 .warning")) == 0 and tab.count(css("#hung-1 .warning")) == tags
  expect tab.count(css("#hung-0.exposed-{if line == "Top" { "sun" } else { "shade" }}")) == 1
  expect tab.count(css("#hung-1.exposed-drip")) == 1
  expect has_own_labels(tab, 1, 0) and has_own_labels(tab, 0, 1)
}

test "where two shirts pass on one line, each has its own tag and badge" {
  set_time_limit(2m)
  tab = start(weekday: "thursday")
  choose(tab, [0])
  press_times(tab, "right", 14)
  choose(tab, [1])
  press_times(tab, "right", 10)
  wait_until(tab, "8:30")
  expect drawn_x(tab, 0) == 160 + 324 and drawn_x(tab, 1) == 160 + 300
  expect tab.texts(css(".warning")) == ["+1", "+1"] and tab.count(css(".exposed-sun .dial")) == 2
  expect has_own_labels(tab, 0, 1) and has_own_labels(tab, 1, 0)
}
