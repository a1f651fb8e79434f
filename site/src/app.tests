import test_tabs { css, open_tab }
import ./playing { start }

with test_tabs

test "a phone shows the clock, the courtyard and the first baskets without scrolling" {
  tab = open_tab("/")
  tab.resize(360, 740)
  expect not tab.overflows_horizontally(css("html"))
  tab.click(css("#play-friday"))
  expect not tab.overflows_horizontally(css("html"))
  boxes = tab.bounding_boxes(css(".masthead, .stage, .hands, .basket.open"))
  expect boxes.size == 5 and boxes.all(box => box.y >= 0.0 and box.y + box.height <= 740.0)
}

test "a small laptop shows all of Friday's baskets" {
  tab = start(weekday: "friday")
  tab.resize(1366, 600)
  expect tab.bounding_boxes(css(".paper")).all(box => box.y >= 0.0 and box.y + box.height <= 600.0)
}

test "clicking about at random breaks nothing" {
  set_time_limit(3m)
  tab = start(weekday: "friday")
  tab.run_random_steps(60)
}
