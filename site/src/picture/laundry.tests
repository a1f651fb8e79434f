import test_tabs { BoundingBox, BrowserTab, css }
import ../measuring { are_all_apart, are_apart, boxes }
import ../playing { across, choose, press_times, start, wait_until }
import ../rules/rope { Line }

with test_tabs

// The tags and badges that are inside what a selector matches.
fn markers(tab: BrowserTab, selector: Str) -> List<BoundingBox> {
  boxes(tab, "{selector} :is(.tag rect, .dial, .dry circle)")
}

fn cloth_of(tab: BrowserTab, id: Int) -> BoundingBox { tab.bounding_box(css("#hung-{id} .hem")) }

// Whether a garment's markers touch it, and touch neither the other garment nor that one's markers.
fn has_own_markers(tab: BrowserTab, id: Int, other: Int) -> Bool {
  own = markers(tab, "#hung-{id}")
  cloth = cloth_of(tab, id)
  are_apart(own, markers(tab, "#hung-{other}") + [cloth_of(tab, other)])
    and own.all(it => it.overlaps(cloth))
}

test "a sheet on a back strand keeps its tag and badge off the sheet above it" {
  set_time_limit(2m)
  (line, tags) = each(("Top", 1), ("Middle", 0))
  tab = start(weekday: "wednesday")
  tab.click(line)
  choose(tab, [2, 3, 0])
  tab.press("d")
  press_times(tab, "right", 7)
  tab.press("down")
  choose(tab, [1])
  press_times(tab, "left", 12)
  wait_until(tab, "8:45")
  expect across(tab, 0) == 228 and across(tab, 1) == 228
  expect tab.count(css("#hung-0 .tag")) == 0 and tab.count(css("#hung-1 .tag")) == tags
  expect tab.count(css("#hung-0.exposed-{if line == "Top" { "sun" } else { "shade" }}")) == 1
  expect tab.count(css("#hung-1.exposed-drip")) == 1
  expect has_own_markers(tab, 1, 0) and has_own_markers(tab, 0, 1)
}

test "where two shirts pass on one line, each has its own tag and badge" {
  set_time_limit(2m)
  tab = start(weekday: "thursday")
  choose(tab, [0])
  press_times(tab, "right", 14)
  choose(tab, [1])
  press_times(tab, "right", 10)
  wait_until(tab, "8:30")
  expect across(tab, 0) == 324 and across(tab, 1) == 300
  expect tab.texts(css(".tag")) == ["+1", "+1"] and tab.count(css(".exposed-sun .dial")) == 2
  expect has_own_markers(tab, 0, 1) and has_own_markers(tab, 1, 0)
}

// Everywhere that a line's markers and its laundry go in a whole turn.
data Sweep { markers: List<BoundingBox> = [], laundry: List<BoundingBox> = [] }

// Every garment has a tag here, so each has two markers. They come in the order that they're drawn.
fn sweep(tab: BrowserTab, line: Line, ids: [Int]) -> Sweep {
  var found = Sweep {}
  axle = boxes(tab, "#line-{line.name} .axle")[0]
  tab.click(line.label)
  for _ in 0..rope.length / 24 {
    tab.press("right")
    cloths = boxes(tab, "#line-{line.name} .hem")
    shown = markers(tab, "#line-{line.name}")
    expect shown.size == 2 * cloths.size and are_all_apart(shown)
    for i, marker in shown { expect marker.overlaps(cloths[i / 2]) }

    // The pointer can't reach the middle of something that's covered, as a back strand's may be.
    for id in ids.filter(it => cloth_of(tab, it).y < axle.y) {
      for marker in [".tag", "> g:has(> .dial)"] { tab.hover(css("#hung-{id} {marker}")) }
    }

    found.markers.extend(shown)
    found.laundry.extend(cloths + boxes(tab, "#line-{line.name} .missing-pin"))
  }

  found
}

// Between them the two days have every kind of garment, with a sheet on a full top line.
test "wherever the lines are reeled, a marker is on its own garment and clear of all the others" {
  set_time_limit(5m)
  weekday = each("wednesday", "friday")
  hung: List<List<Int>> = if weekday == "friday" {
    [[4, 6], [5, 2, 3], [1, 0]]
  } else {
    [[0, 2, 3], [1, 6, 7], [4, 5]]
  }

  tab = start(weekday: weekday)
  wait_until(tab, "9:03")
  for line in Line.all {
    tab.click(line.label)
    for id in hung[Int(line)] {
      tab.click(css("#garment-{id}"))
      tab.press("a")
    }
  }

  sweeps = Line.all.map(line => sweep(tab, line, hung[Int(line)]))
  for i, lower in sweeps {
    for upper in sweeps[..i] {
      expect are_apart(lower.markers, upper.laundry + upper.markers)
      expect are_apart(upper.markers, lower.laundry)
    }
  }
}
