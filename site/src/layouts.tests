// How the page is laid out in each size of window.
import test_tabs { BrowserTab, css, open_tab }
import ./measuring { are_all_apart, are_apart, boxes, is_within, laundry_space, screen }
import ./playing { choose, junos_wash, loads, notices, press_times, start, wait_until }

with test_tabs

// Friday has the most baskets, and here three notices at once. Only Monday has a hint on any phone.
fn busy_moment(weekday: Str) -> BrowserTab {
  tab = start(weekday: weekday)
  if weekday == "monday" {
    wait_until(tab, "10:01")
    choose(tab, [3])
  } else {
    wait_until(tab, "13:13")
    choose(tab, [4, 6, 13, 13, 18])
  }

  expect tab.count(css(".toast")) == if weekday == "monday" { 1 } else { 3 }
  tab
}

// --- Any window

fn where_the_cards_are(tab: BrowserTab) -> Str {
  clock = tab.bounding_box(css(".masthead"))
  stage = tab.bounding_box(css(".stage"))
  baskets = tab.bounding_box(css(".theirs"))
  if clock.x + clock.width <= stage.x and stage.x + stage.width <= baskets.x {
    return "at the sides"
  }

  is_stacked = clock.y + clock.height <= stage.y and stage.y + stage.height <= baskets.y
  if is_stacked { "above and below" } else { "elsewhere" }
}

test "each layout begins where it should" {
  set_time_limit(2m)
  tab = start()
  for (width, height, cards, courtyard, has_list, has_title) in [
    (520, 400, "above and below", 240.0, false, false),
    (700, 600, "above and below", 360.0, false, false),
    (803, 640, "above and below", 384.0, false, false),
    (804, 640, "at the sides", 340.0, true, false),
    (900, 520, "at the sides", 473.0, false, false),
    (900, 521, "at the sides", 436.0, true, false),
    (1000, 899, "at the sides", 536.0, true, true),
    (1000, 900, "above and below", 540.0, false, false),
    (1001, 900, "at the sides", 537.0, true, true),
  ] {
    tab.resize(width, height)
    expect where_the_cards_are(tab) == cards
    expect tab.bounding_box(css(".stage")).width.round() == courtyard
    expect tab.is_visible(css(".forecast dl")) == has_list

    // A hidden title is kept for screen readers, in a box of one pixel.
    expect (tab.bounding_box(css(".masthead h1")).width > 1.0) == has_title
  }
}

fn expect_playable(tab: BrowserTab, width: Int, height: Int, least_courtyard: F64) {
  tab.resize(width, height)
  expect tab.bounding_box(css(".stage")).width.round() >= least_courtyard
  needed = boxes(tab, ".stage, [role=timer], .forecast, .yours button")
  expect needed.size == 13 and needed.all(it => is_within(it, screen(width, height)))
  expect are_apart(boxes(tab, ".paper"), [laundry_space(tab)])
  expect not tab.overflows_horizontally(css("html"))
}

// The widths are every 40, and both sides of each one at which the cards move.
test "any window from 360 by 640 up has a courtyard of 340, with the clock and the buttons in sight" {
  set_time_limit(3m)
  tab = start(has_touch_screen: each(false, true))
  widths = List.filled_by(20, i => 360 + 40 * i) + [521, 700, 701, 803, 804, 1001, 1920]
  for height in [640, 701, 899, 900, 1400] {
    for width in widths { expect_playable(tab, width, height, 340.0) }
  }
}

test "a narrow window has a courtyard that's about as large as a phone's, or larger" {
  set_time_limit(2m)
  tab = start()
  for (width, height) in [(701, 640), (701, 730), (712, 890), (768, 730)] {
    expect_playable(tab, width, height, 340.0)
  }

  for (width, height, courtyard) in [(360, 640, 360.0), (700, 730, 438.0), (1366, 768, 698.0)] {
    expect_playable(tab, width, height, courtyard)
  }
}

// --- Cards at the sides, as on a laptop

test "a small laptop shows all of Friday's baskets" {
  tab = start(weekday: "friday")
  tab.resize(1366, 600)
  expect boxes(tab, ".paper").all(box => box.y >= 0.0 and box.y + box.height <= 600.0)
}

test "on a laptop, three notices in a squall can all be read, and hide no line, garment or tag" {
  set_time_limit(2m)
  tab = start(weekday: "thursday")
  tab.resize(1366, 768)
  wait_until(tab, "9:03")
  choose(tab, [0, 4])
  expect loads(tab)[0] == "4 of 7" and tab.is_visible("1 spare pin")
  choose(tab, [6, 5, 1])
  expect notices(tab) == [
    "The shirt needs 2 pins in this wind, and 1 is spare.",
    "The dress needs 3 pins in this wind, and 1 is spare.",
    "The towel weighs 4, and the top line can take 3 more.",
  ]

  for (width, height) in [
    (1366, 768), (1366, 600), (1280, 530), (1920, 1080), (1024, 768), (720, 600),
  ] {
    tab.resize(width, height)
    shown = boxes(tab, ".toast")
    expect shown.all(it => is_within(it, screen(width, height))) and are_all_apart(shown)
    expect not tab.overflows_horizontally(css(".toast")) and are_apart(shown, [laundry_space(tab)])
    expect are_apart(shown, boxes(tab, ".load, .wind-label"))
  }
}

// --- Cards above and below, as on an upright phone

test "a phone shows the clock, the courtyard and the first baskets without scrolling" {
  tab = open_tab("/")
  tab.resize(360, 740)
  expect not tab.overflows_horizontally(css("html"))
  tab.click(css("#play-friday"))
  expect not tab.overflows_horizontally(css("html"))
  parts = boxes(tab, ".masthead, .stage, .hands, .basket.open")
  expect parts.size == 5 and parts.all(box => box.y >= 0.0 and box.y + box.height <= 740.0)
}

// --- A sideways phone

test "a sideways phone of any size shows the whole game, and only its baskets scroll" {
  set_time_limit(3m)
  tab = busy_moment(each("monday", "friday"))
  for (width, height) in [(640, 360), (667, 375), (740, 360), (844, 390), (932, 430)] {
    tab.resize(width, height)
    parts = boxes(tab, ".masthead, .forecast, .hands, .hint, .stage, .theirs")
    expect parts.size == 6 and is_within(tab.bounding_box(css("body")), screen(width, height))
    expect parts.all(it => is_within(it, screen(width, height))) and are_all_apart(parts)
    expect tab.bounding_box(css(".stage")).height >= 0.85 * F64(height)
    expect not tab.overflows_horizontally(css("html, .yours, .theirs, .paper, .touches"))
  }
}

// The left column has the same boxes after it's been scrolled as far as it can go.
fn left_column_fits(tab: BrowserTab, width: Int, height: Int) -> Bool {
  parts = ".yours > *, .yours button, .pin-bag"
  before = boxes(tab, parts)
  tab.scroll_by(css(".hands"), 0.0, 1000.0)
  before.all(it => is_within(it, screen(width, height))) and boxes(tab, parts) == before
}

// The column is narrowest at 568, and its styles may change at any height.
test "from 568 by 320 up, a sideways phone's left column never scrolls or takes from the courtyard" {
  set_time_limit(3m)
  tab = start(has_touch_screen: each(false, true))
  choose(tab, [0])
  for height in 320..=520 {
    if height > 324 and height % 10 is not (0 | 9) { continue }
    width = [568, 667, 932][height % 3]
    tab.resize(width, height)
    expect left_column_fits(tab, width, height)
    beside_narrowest_columns = min(F64(height) * 800.0 / 880.0, F64(width - 2 * 180))
    expect tab.bounding_box(css(".stage")).width > beside_narrowest_columns - 0.5
    expect boxes(tab, ".touches button").all(it => it.height >= 32.0)
  }
}

test "a short sideways phone shows the whole hint, and its courtyard is no smaller for that" {
  set_time_limit(3m)
  tab = start()
  choose(tab, [0])
  press_times(tab, "right", 3)
  for (time, hint) in [("8:05", "Click a wet garment"), ("10:45", "Wind is coming!")] {
    wait_until(tab, time)
    expect tab.has_text(css(".hint"), hint)
    for (width, height, courtyard) in [(568, 320, 208.0), (667, 331, 301.0), (750, 342, 311.0)] {
      tab.resize(width, height)
      expect left_column_fits(tab, width, height)
      expect tab.bounding_box(css(".stage")).width.round() >= courtyard
    }
  }
}

test "a small sideways phone shows all that two tagged sheets call for, and a notice hides none" {
  set_time_limit(2m)
  tab = start(weekday: "wednesday")
  tab.resize(667, 375)
  choose(tab, [0])
  tab.click("Middle")
  choose(tab, [1])
  wait_until(tab, "9:03")
  expect tab.is_visible("Mr. Lindqvist has a basket for you.")
  for (selector, count) in [
    ("[role=timer]", 1),
    (".forecast", 1),
    ("#line-top, #line-middle, #line-bottom", 3),
    (".tag", 2),
    (".touches button", 5),
    (".basket.owner-pia", 1),
  ] {
    parts = boxes(tab, selector)
    expect parts.size == count and parts.all(it => is_within(it, screen(667, 375)))
    expect are_apart(parts, boxes(tab, ".toast"))
  }
}

test "on a sideways phone, the longest clock and forecast don't move the pin buttons" {
  set_time_limit(2m)
  tab = start(weekday: "wednesday", has_touch_screen: each(false, true))
  tab.resize(667, 375)
  buttons = tab.bounding_box(css(".touches"))
  wait_until(tab, "11:46")
  for (line, ids) in [("Top", [5, 10, 2, 3, 6]), ("Middle", [0, 7]), ("Bottom", [1])] {
    tab.click(line)
    for id in ids {
      tab.click(css("#garment-{id}"))
      tab.press("a")
    }
  }

  wait_until(tab, "12:00")
  expect tab.texts(css(".forecast header")) == ["Here it comes! 13 pins short"]
  expect tab.bounding_box(css(".touches")) == buttons
  expect not tab.overflows_horizontally(css(".masthead, .masthead p, .forecast header"))
}

// --- A phone held either way

// An upright phone's courtyard is its whole width, and a sideways one's is all but two columns
// of 180.
test "on a phone, the buttons for moving fit beside Take in, and take nothing from the courtyard" {
  set_time_limit(2m)
  tab = junos_wash()
  for (width, height, courtyard) in [(360, 640, 360.0), (390, 800, 390.0), (667, 375, 307.0)] {
    tab.resize(width, height)
    panel = tab.bounding_box(css(".hands"))
    buttons = ["Take in", "Move up", "Move down"].map(it => tab.bounding_box(it))
    for button in buttons {
      expect is_within(button, panel) and min(button.width, button.height) >= 32.0
      expect button.y == buttons[0].y
    }

    expect are_all_apart(buttons) and is_within(panel, screen(width, height))
    expect not tab.overflows_horizontally(css("html, .hands, .touches button, .words strong"))
    expect tab.bounding_box(css(".stage")).width == courtyard
  }
}

test "on a phone held either way, Saturday's three loads can be read without scrolling" {
  set_time_limit(2m)
  tab = start(weekday: "saturday")
  choose(tab, [0, 1])
  expect loads(tab) == ["5 of 7", "0 of 7", "0 of 7"] and tab.count(css(".toast")) == 1
  for (width, height) in [(667, 375), (390, 800), (640, 360), (360, 640)] {
    tab.resize(width, height)
    figures = boxes(tab, ".load text")
    expect figures.all(it => is_within(it, screen(width, height)) and it.height >= 13.0)
    expect are_apart(figures, boxes(tab, ".paper, .toast"))
  }
}

test "on a phone held either way, notices hide no laundry and nothing that you play with" {
  set_time_limit(3m)
  tab = busy_moment(each("monday", "friday"))
  for (short, long) in [(360, 640), (375, 667), (360, 740), (390, 844), (430, 932)] {
    for (width, height) in [(long, short), (short, long)] {
      tab.resize(width, height)
      for scroll in [1000.0, -1000.0] {
        tab.scroll_by(css(".hands"), 0.0, scroll)
        shown = boxes(tab, ".toast")
        expect shown.all(it => is_within(it, screen(width, height)))
        expect are_apart(shown, [laundry_space(tab)]) and are_apart(shown, boxes(tab, ".paper"))
      }
    }
  }
}

test "on a phone, the newest notice is the one on top" {
  set_time_limit(2m)
  tab = busy_moment("friday")
  tab.resize(667, 375)
  tab.point_at(css(".toast", showing: "The trousers weigh 3"), 100.0, 12.0)
}
