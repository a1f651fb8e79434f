import test_tabs { BoundingBox, BrowserTab, css }
import ../measuring { are_all_apart, are_apart, boxes }
import ../playing { across, choose, press_times, start, wait_until }
import ../rules/rope { Line }

with test_tabs

// The tags and badges that are inside what a selector matches.
fn labels(tab: BrowserTab, selector: Str) -> List<BoundingBox> {
  boxes(tab, "{selector} :is(.warning rect, .dial, .dry circle)")
}

fn cloth_of(tab: BrowserTab, id: Int) -> BoundingBox { tab.bounding_box(css("#hung-{id} .hem")) }

// Whether a garment's labels touch it, and touch neither the other garment nor that one's labels.
fn has_own_labels(tab: BrowserTab, id: Int, other: Int) -> Bool {
  own = labels(tab, "#hung-{id}")
  cloth = cloth_of(tab, id)
  are_apart(own, labels(tab, "#hung-{other}") + [cloth_of(tab, other)])
    and own.all(it => it.overlaps(cloth))
}

test "a sheet on a back strand keeps its tag and badge off the sheet above it" {
  set_time_limit(2m)
  (line, tags) = each(("Top", 1), ("Middle", 0))
  tab = start(weekday: "wednesday")
  tab.click(line)
  choose(tab, [2, 3, 0])
  tab.press("d")
  press_times(tab, "right", 7)
  tab.press("down")
  choose(tab, [1])
  press_times(tab, "left", 12)
  wait_until(tab, "8:45")
  expect across(tab, 0) == 228 and across(tab, 1) == 228
  expect tab.count(css("#hung-0 .warning")) == 0 and tab.count(css("#hung-1 .warning")) == tags
  expect tab.count(css("#hung-0.exposed-{if line == "Top" { "sun" } else { "shade" }}")) == 1
  expect tab.count(css("#hung-1.exposed-drip")) == 1
  expect has_own_labels(tab, 1, 0) and has_own_labels(tab, 0, 1)
}

test "where two shirts pass on one line, each has its own tag and badge" {
  set_time_limit(2m)
  tab = start(weekday: "thursday")
  choose(tab, [0])
  press_times(tab, "right", 14)
  choose(tab, [1])
  press_times(tab, "right", 10)
  wait_until(tab, "8:30")
  expect across(tab, 0) == 324 and across(tab, 1) == 300
  expect tab.texts(css(".warning")) == ["+1", "+1"] and tab.count(css(".exposed-sun .dial")) == 2
  expect has_own_labels(tab, 0, 1) and has_own_labels(tab, 1, 0)
}

// Everywhere that a line's labels and its laundry go in a whole turn.
data Sweep { labels: List<BoundingBox> = [], laundry: List<BoundingBox> = [] }

// Every garment has a tag here, so each has two labels. They come in the order that they're drawn.
fn sweep(tab: BrowserTab, line: Line, ids: [Int]) -> Sweep {
  var found = Sweep {}
  axle = boxes(tab, "#line-{line.name} .axle")[0]
  tab.click(line.label)
  for _ in 0..rope.length / 24 {
    tab.press("right")
    cloths = boxes(tab, "#line-{line.name} .hem")
    shown = labels(tab, "#line-{line.name}")
    expect shown.size == 2 * cloths.size and are_all_apart(shown)
    for i, label in shown { expect label.overlaps(cloths[i / 2]) }

    // The pointer can't reach the middle of something that's covered, as a back strand's may be.
    for id in ids.filter(it => cloth_of(tab, it).y < axle.y) {
      for label in [".warning", "> g:has(> .dial)"] { tab.hover(css("#hung-{id} {label}")) }
    }

    found.labels.extend(shown)
    found.laundry.extend(cloths + boxes(tab, "#line-{line.name} .missing-pin"))
  }

  found
}

// Between them the two days have every kind of garment, with a sheet on a full top line.
test "wherever the lines are reeled, a label is on its own garment and clear of all the others" {
  set_time_limit(5m)
  weekday = each("wednesday", "friday")
  hung: List<List<Int>> = if weekday == "friday" {
    [[4, 6], [5, 2, 3], [1, 0]]
  } else {
    [[0, 2, 3], [1, 6, 7], [4, 5]]
  }

  tab = start(weekday: weekday)
  wait_until(tab, "9:03")
  for line in Line.all {
    tab.click(line.label)
    for id in hung[Int(line)] {
      tab.click(css("#garment-{id}"))
      tab.press("a")
    }
  }

  sweeps = Line.all.map(line => sweep(tab, line, hung[Int(line)]))
  for i, lower in sweeps {
    for upper in sweeps[..i] {
      expect are_apart(lower.labels, upper.laundry + upper.labels)
      expect are_apart(upper.labels, lower.laundry)
    }
  }
}
