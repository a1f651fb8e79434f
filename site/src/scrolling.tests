// Scrolling on an upright phone, where the baskets are below the window.
import test_tabs { BrowserTab, css, wait }
import ./playing {
  across, choose, courtyard, loads, pins_on, press_times, red_line, start, wait_until, x_at,
}
import ./rules/rope { Line }

with test_tabs

// The courtyard is 332 pixels wide on this phone, so a pixel is this many of its units.
const pixel = 800.0 / 331.8

fn wednesday_on_a_phone() -> BrowserTab {
  tab = start(weekday: "wednesday", has_touch_screen: true)
  tab.resize(375, 553)
  tab
}

fn is_scrolled(tab: BrowserTab) -> Bool { tab.bounding_box(css(".game")).y < 0.0 }

fn scroll_to_top(tab: BrowserTab) {
  tab.scroll_by(css(".hands"), 0.0, -1000.0)
  expect not is_scrolled(tab)
}

// Puts a finger on a point of the courtyard, and slides it through points that are pixels from
// there.
fn swipe(tab: BrowserTab, x: F64, y: F64, path: [(F64, F64)]) {
  tab.finger_down(courtyard(), x, y)
  for (right, down) in path {
    tab.finger_move(courtyard(), x + right * pixel, y + down * pixel)
  }

  tab.finger_up()
  wait(800ms)
}

test "a swipe down to the baskets leaves the red line, so the sheet is hung where it holds" {
  set_time_limit(2m)
  tab = wednesday_on_a_phone()
  tab.tap("Bottom")
  scroll_to_top(tab)
  swipe(tab, x_at(240), 260.0, [(0.0, -100.0)])
  expect is_scrolled(tab) and red_line(tab) == :bottom
  tab.tap(css("#garment-0"))
  wait(800ms)
  expect loads(tab) == ["0 of 7", "0 of 7", "5 of 7"]
  wait_until(tab, "10:00")
  expect tab.count(css("#line-bottom #hung-0")) == 1 and pins_on(tab, 0) == 1
}

test "a slanting swipe from a sheet only scrolls, but a tap chooses a line and a drag reels one" {
  set_time_limit(2m)
  tab = wednesday_on_a_phone()
  choose(tab, [0])
  press_times(tab, "right", 7)
  tab.tap("Bottom")
  scroll_to_top(tab)
  swipe(tab, x_at(228), 290.0, [(15.0, -100.0)])
  expect is_scrolled(tab) and red_line(tab) == :bottom and across(tab, 0) == 228
  swipe(tab, x_at(340), 430.0, [])
  expect red_line(tab) == :middle
  swipe(tab, x_at(228), 320.0, [(100.0 / pixel, 0.0)])
  expect red_line(tab) == :top and across(tab, 0) == 328
}

// The red line, and where everything hangs.
fn laundry(tab: BrowserTab) -> (Line, List<Text>, List<Int>) {
  (red_line(tab), loads(tab), [0, 2].map(id => across(tab, id)))
}

// The browser decides which swipes scroll, and a finger may wander before it has made up its mind.
test "wherever a swipe starts and however it bends, it changes nothing if it scrolls the page" {
  set_time_limit(3m)
  paths: List<List<(F64, F64)>> = [
    [(0.0, -100.0)],
    [(-40.0, -45.0)],
    [(12.0, -2.0), (12.0, -100.0)],
    [(0.0, -40.0), (-50.0, -40.0)],
  ]

  path = paths[each(0..4)]
  tab = wednesday_on_a_phone()
  choose(tab, [2])
  for key in ["right", "right", "down"] { tab.press(key) }
  choose(tab, [0])
  press_times(tab, "left", 16)
  tab.press("down")
  before = laundry(tab)

  // These are the sky, a rope, the air, a garment on each strand, a load, a window and a neighbor.
  for (x, y) in [
    (400.0, 90.0), (500.0, 175.0), (550.0, 500.0), (268.0, 240.0), (484.0, 420.0), (110.0, 333.0),
    (110.0, 220.0), (745.0, 360.0),
  ] {
    scroll_to_top(tab)
    swipe(tab, x, y, path)
    expect is_scrolled(tab) and laundry(tab) == before
  }
}

test "a finger's drag reels the line even if it's short, or turns upward once it has begun" {
  set_time_limit(2m)
  tab = wednesday_on_a_phone()
  choose(tab, [0])
  tab.tap("Bottom")
  scroll_to_top(tab)
  swipe(tab, x_at(60), 280.0, [(24.0 / pixel, 0.0)])
  expect red_line(tab) == :top and across(tab, 0) == 84
  swipe(tab, x_at(84), 280.0, [(100.0 / pixel, -10.0), (100.0 / pixel, -100.0)])
  expect not is_scrolled(tab) and across(tab, 0) == 184
}

test "the arrow keys choose a line without scrolling the page" {
  tab = wednesday_on_a_phone()
  scroll_to_top(tab)
  tab.press("down")
  wait(800ms)
  expect red_line(tab) == :middle and not is_scrolled(tab)
}
