// Playing while a gust is on the lines.
import test_tabs { BrowserTab, css, wait }
import ./playing { across, choose, clock, notices, pins_on, press_times, start, wait_until }

with test_tabs

fn tick(tab: BrowserTab) -> Int {
  tab.attribute(css("progress"), "value")?.to_int() else panic("the day's progress isn't shown")
}

// Clicks a garment so late in a minute that any reeling for it ends in the next.
fn choose_at_end_of(tab: BrowserTab, time: Str, id: Int) {
  wait_until(tab, time)
  tab.set_frame_rate(100)
  while tick(tab) % 3 != 2 { wait(10ms) }
  wait(70ms)
  tab.click(css("#garment-{id}"))
  expect clock(tab) == time
  wait(300ms)
}

// Monday's first gust is on the lines from 11:15 to 11:37, and a shirt needs two pins in it.
test "a shirt that's hung in a gust gets two pins, and keeps them until the gust has gone" {
  set_time_limit(2m)
  tab = start()
  wait_until(tab, "11:30")
  choose(tab, [0])
  expect pins_on(tab, 0) == 2 and tab.count(css(".tag")) == 0 and tab.is_visible("6 spare pins")
  wait_until(tab, "11:37")
  tab.press("a")
  expect pins_on(tab, 0) == 2 and tab.is_disabled("Remove a pin") and tab.is_enabled("Take in")
  wait_until(tab, "11:38")
  expect tab.is_enabled("Remove a pin")
  tab.press("a")
  expect pins_on(tab, 0) == 1 and tab.is_visible("7 spare pins")
}

test "a shirt that's hung during the warning gets one pin and a tag, and blows away" {
  set_time_limit(2m)
  tab = start()
  wait_until(tab, "11:00")
  choose(tab, [0])
  expect pins_on(tab, 0) == 1 and tab.texts(css(".tag")) == ["+1"]
  expect tab.is_visible("7 spare pins") and tab.is_enabled("Remove a pin")
  wait_until(tab, "11:30")
  expect tab.is_disabled("Mrs. Okafor’s shirt, blown away")
}

test "in a squall, a shirt that there are too few pins for stays in its basket" {
  set_time_limit(2m)
  tab = start(weekday: "thursday")
  wait_until(tab, "9:02")
  choose(tab, [0, 4])
  expect pins_on(tab, 0) == 2 and pins_on(tab, 4) == 3
  choose(tab, [1])
  expect notices(tab) == ["The shirt needs 2 pins in this wind, and 1 is spare."]
  expect [0, 4].map(id => across(tab, id)) == [130, 60] and tab.count(css(".hung")) == 2
  choose(tab, [2])
  expect pins_on(tab, 2) == 1 and tab.is_visible("0 spare pins")
  tab.click("Bottom")
  choose(tab, [1])
  expect tab.count(css("#line-bottom #hung-1")) == 1 and pins_on(tab, 1) == 0
  expect tab.is_visible("Here it comes!")
  wait_until(tab, "9:30")
  expect tab.count(css(".hung")) == 4
}

test "a shirt that's clicked just before a gust is pinned for it" {
  set_time_limit(2m)
  tab = start()
  choose(tab, [1])
  choose_at_end_of(tab, "11:14", 0)
  expect pins_on(tab, 0) == 2 and tab.is_visible("5 spare pins")
}

test "a shirt that's clicked just before a squall is refused if pins are short when it gets there" {
  set_time_limit(2m)
  tab = start(weekday: "thursday")
  choose(tab, [2, 3])
  for _ in 0..3 { tab.click("Add a pin") }
  choose_at_end_of(tab, "8:59", 0)
  expect notices(tab) == ["The shirt needs 2 pins in this wind, and 1 is spare."]
  expect tab.count(css("#hung-0")) == 0 and tab.is_visible("1 spare pin")
}

test "a sheet that's hung in a squall gets three pins, and stays on" {
  set_time_limit(2m)
  tab = start(weekday: "friday")
  wait_until(tab, "11:17")
  tab.click("Hang Auntie Mei’s sheet, weight 5")
  wait_until(tab, "11:30")
  expect tab.count(css(".hung .pin")) == 3 and tab.is_visible("9 spare pins")
}

test "with no pin to spare in a gust, trousers stay in their basket" {
  set_time_limit(2m)
  tab = start(weekday: "friday")
  tab.click("Bottom")
  for id in [0, 2, 3] {
    choose(tab, [id])
    press_times(tab, "d", 3)
  }

  tab.click("Top")
  wait_until(tab, "9:25")
  choose(tab, [1])
  expect notices(tab) == ["The trousers need 1 pin in this wind, and 0 are spare."]
  expect tab.count(css("#hung-1")) == 0 and tab.count(css("#garment-1.waiting")) == 1
}
