import test_tabs { css, open_tab, role, wait }
import ../measuring { boxes }

with test_tabs

test "the day waits until you start it, and then has what its card promised" {
  tab = open_tab("/")
  tab.set_frame_rate(5)
  wait(5s)
  expect tab.count(css(".hung")) == 23 and tab.count(css(".load")) == 0
  expect tab.texts(css("#play-friday small")) == ["6 baskets, 12 pins"]
  tab.click(css("#play-friday"))
  expect tab.texts(role(:timer)) == ["Friday 8:00"] and tab.count(css(".hung")) == 0
  expect tab.count(css(".basket")) == 6 and tab.is_visible("12 spare pins")
}

test "a small laptop shows all six washdays" {
  tab = open_tab("/")
  tab.resize(1366, 600)
  cards = boxes(tab, ".weekday")
  expect cards.size == 6 and cards.all(box => box.y >= 0.0 and box.y + box.height <= 600.0)
}
