import test_tabs { BrowserTab, css, open_tab, role, wait }
import ../measuring { boxes }
import ../playing { notices, open_with, press_times, red_line, spot }
import ../rules/rope { Line }

with test_tabs

test "the day waits until you start it, and then has what its card promised" {
  tab = open_tab("/")
  tab.set_frame_rate(5)
  wait(5s)
  expect tab.count(css(".hung")) == 23 and tab.count(css(".load")) == 0
  expect tab.texts(css("#play-friday small")) == ["6 baskets, 12 pins"]
  tab.click(css("#play-friday"))
  expect tab.texts(role(:timer)) == ["Friday 8:00"] and tab.count(css(".hung")) == 0
  expect tab.count(css(".basket")) == 6 and tab.is_visible("12 spare pins")
}

// These are Dr. Rao's trousers, and Nonna Pia's towel, which is on the back strand.
const trousers = 18
const towel = 5

fn all_spots(tab: BrowserTab) -> List<(Line, Int)> { List.filled_by(23, id => spot(tab, id)) }

test "the morning's lines can be reeled, though time stands still, and are put back after a day" {
  tab = open_with(`{"has_sound": false}`)
  at_first = all_spots(tab)
  expect red_line(tab) == :middle
  expect at_first[trousers] == (:middle, 52) and at_first[towel] == (:middle, 382)
  tab.press("right")
  reeled = all_spots(tab)
  expect reeled[trousers] == (:middle, 76) and reeled[towel] == (:middle, 358)
  expect reeled.filter(it => it.0 != :middle) == at_first.filter(it => it.0 != :middle)

  (words, beam) = (tab.screen(), tab.attribute(css(".beam"), "points"))
  wait(10s)
  expect all_spots(tab) == reeled and red_line(tab) == :middle
  expect tab.screen() == words and tab.attribute(css(".beam"), "points") == beam

  for button in ["Start Monday", "Pause and help", "Give up"] { tab.click(button) }
  expect tab.count(css(".hung")) == 23 and all_spots(tab) == at_first
}

test "a garment isn't moved to a line of the morning's that has run out of room" {
  tab = open_with(`{"has_sound": false}`)
  for _ in 0..7 {
    while tab.count(css(".in-hand")) == 0 { tab.press("left") }
    for key in ["shift+up", "down"] { tab.press(key) }
  }

  expect tab.count(css("#line-top .hung")) == 15 and notices(tab) == []
  press_times(tab, "left", 2)
  tab.press("shift+up")
  expect notices(tab) == ["The top line has no room for the towel."]
  expect spot(tab, towel).0 == :middle and red_line(tab) == :middle
}

test "a small laptop shows all six washdays" {
  tab = open_tab("/")
  tab.resize(1366, 600)
  cards = boxes(tab, ".weekday")
  expect cards.size == 6 and cards.all(box => box.y >= 0.0 and box.y + box.height <= 600.0)
}
