import test_tabs { BrowserTab, css }
import ../measuring { boxes }
import ../playing { choose, drag, press_times, start }

with test_tabs

fn depths(tab: BrowserTab) -> List<F64> {
  Line.all.map(
    line => tab.bounding_box(css("#line-{line.name} > .rope:nth-last-of-type(2)")).height
  )
}

test "a line sags more with each garment, and takes its laundry down with it" {
  set_time_limit(2m)
  tab = start(weekday: "wednesday")
  tab.resize(800 + 2 * 320, 880)
  expect depths(tab) == [9.0, 9.0, 9.0]
  choose(tab, [2])
  expect depths(tab) == [14.0, 9.0, 9.0]
  choose(tab, [3, 0])
  expect depths(tab) == [44.0, 9.0, 9.0]

  // The first sock has gone 103 along by now, and 77 more brings it to the middle.
  drag(tab, 320.0, 170, 247)
  expect tab.attribute(css("#hung-2"), "transform") == "translate(400 253)"
  tab.click(css("#garment-0"))
  tab.click("Take in")
  expect depths(tab) == [19.0, 9.0, 9.0]
}

// The lowest thing is a sheet's badge, and the highest is a pin on the back strand.
test "a full line's laundry stays above the next line's, wherever they're reeled" {
  set_time_limit(2m)
  tab = start(weekday: "wednesday")
  choose(tab, [2, 3, 0])
  tab.click("Middle")
  choose(tab, [1])
  press_times(tab, "left", 5)
  for _ in 0..17 {
    lowest = boxes(tab, "#line-top .hem, #line-top .dial").map(it => it.y + it.height)
    highest = boxes(tab, "#line-middle .hem, #line-middle .pin").map(it => it.y)
    expect lowest.all(above => highest.all(below => above < below))
    for key in ["left", "up", "right", "down"] { tab.press(key) }
  }
}
