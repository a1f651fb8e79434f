import test_tabs { BoundingBox, BrowserTab, css, open_tab, wait }
import ./playing { choose, clock, start }

with test_tabs

test "a phone shows the clock, the courtyard and the first baskets without scrolling" {
  tab = open_tab("/")
  tab.resize(360, 740)
  expect not tab.overflows_horizontally(css("html"))
  tab.click(css("#play-friday"))
  expect not tab.overflows_horizontally(css("html"))
  boxes = tab.bounding_boxes(css(".masthead, .stage, .hands, .basket.open"))
  expect boxes.size == 5 and boxes.all(box => box.y >= 0.0 and box.y + box.height <= 740.0)
}

fn is_within(box: BoundingBox, frame: BoundingBox) -> Bool {
  frame.x <= box.x
    and frame.y <= box.y
    and box.x + box.width <= frame.x + frame.width
    and box.y + box.height <= frame.y + frame.height
}

fn screen(width: Int, height: Int) -> BoundingBox {
  BoundingBox { x: 0.0, y: 0.0, width: F64(width), height: F64(height) }
}

fn is_clear_of_notices(tab: BrowserTab, box: BoundingBox) -> Bool {
  not tab.bounding_boxes(css(".toast")).any(it => it.overlaps(box))
}

test "a small sideways phone shows all that two tagged sheets call for, and a notice hides none" {
  set_time_limit(2m)
  tab = start(weekday: "wednesday")
  tab.resize(667, 375)
  choose(tab, [0, 1])
  wait(18200ms)
  expect clock(tab) == "9:03"
  expect tab.is_visible("Mr. Lindqvist has a basket for you.")
  for (selector, count) in [
    ("[role=timer]", 1),
    (".forecast", 1),
    ("#line-top, #line-middle, #line-bottom", 3),
    (".warning", 2),
    (".touches button", 3),
    (".basket.owner-pia", 1),
  ] {
    boxes = tab.bounding_boxes(css(selector))
    expect boxes.size == count and boxes.all(it => is_within(it, screen(667, 375)))
    expect boxes.all(it => is_clear_of_notices(tab, it))
  }
}

test "a small laptop shows all of Friday's baskets" {
  tab = start(weekday: "friday")
  tab.resize(1366, 600)
  expect tab.bounding_boxes(css(".paper")).all(box => box.y >= 0.0 and box.y + box.height <= 600.0)
}

test "clicking about at random breaks nothing" {
  set_time_limit(3m)
  tab = start(weekday: "friday")
  tab.run_random_steps(60)
}
