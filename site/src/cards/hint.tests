import test_tabs { BrowserTab, css, wait }
import ../playing { choose, clock, press_times, start, wait_until }

with test_tabs

fn advises(tab: BrowserTab, expected: Advice) -> Bool { tab.has_text(css(".hint"), expected.words) }

test "doing what each hint says leads to the next" {
  set_time_limit(2m)
  tab = start()
  expect advises(tab, :hang)
  choose(tab, [0, 1, 2])
  expect advises(tab, :find_sun)
  press_times(tab, "right", 10)
  expect advises(tab, :watch)
  wait_until(tab, "9:20")
  expect advises(tab, :take_in) and tab.count(css(".hung .dry")) == 3
  choose(tab, [0, 1, 2])
  expect advises(tab, :rest) and tab.is_visible("8 spare pins")

  wait_until(tab, "10:00")
  choose(tab, [3])
  tab.click("Middle")
  choose(tab, [5])
  expect advises(tab, :dodge) and tab.count(css("#hung-5.exposed-drip")) == 1
  tab.press("right")
  expect advises(tab, :hang)
}

test "with a squall in sight, the hints are about pins" {
  tab = start(weekday: "thursday")
  choose(tab, [0, 1, 2, 3])
  wait_until(tab, "8:10")
  expect advises(tab, :fetch)
  choose(tab, [0])
  expect advises(tab, :pin)
  for _ in 0..2 { tab.click("Add a pin") }
  expect advises(tab, :borrow)
  choose(tab, [1])
  tab.click("Take in")
  expect tab.is_visible("All secure")

  // That shirt came in for want of a pin, and there's still none for it.
  expect advises(tab, :hold_off)
}

// Thursday's first squall blows until 9:22. A shirt needs two pins in it, and a dress three.
test "in a squall, the hint says that the line is too windy just while pins are short" {
  set_time_limit(2m)
  tab = start(weekday: "thursday")
  wait_until(tab, "9:10")
  expect advises(tab, :hang)
  choose(tab, [4])
  expect advises(tab, :hang)
  choose(tab, [2])
  expect advises(tab, :hold_off)
  tab.click("Middle")
  expect advises(tab, :hang)
  tab.click("Top")
  wait_until(tab, "9:24")
  expect advises(tab, :hang)
}

// At 11:28 Monday's first gust covers the top line from 90 to 290, and your window is at 60.
test "the hint doesn't send you for a shirt that you've flicked through a gust" {
  set_time_limit(2m)
  tab = start()
  wait_until(tab, "11:00")
  choose(tab, [0])
  wait_until(tab, "11:28")
  press_times(tab, "right", 11)
  while tab.is_visible("Here it comes!") {
    expect tab.texts(css("#hung-0 .tag")) == ["+1"] and advises(tab, :leave_be)
    wait(200ms)
  }

  expect clock(tab) == "11:38" and tab.count(css("#hung-0")) == 1
  expect tab.count(css(".tag")) == 0
}
