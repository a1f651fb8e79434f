import test_tabs { BrowserTab, css, role, wait }
import ./playing { choose, open_with, press_times, wait_until, wait_until_evening }

with test_tabs

fn stars_shown(tab: BrowserTab) -> List<Int> {
  Weekday.all.map(weekday => tab.count(css("#play-{weekday.name} .earned")))
}

// On Monday, one pin holds anything on the bottom line, and a sock on the middle one.
fn start_brisk_monday() -> BrowserTab {
  tab = open_with(`{"pace": "brisk", "has_sound": false}`)
  tab.click("Start Monday")
  tab
}

// Hangs socks on the middle line, and the rest on the bottom one, which is reeled out into the sun.
// Then it waits until even a sock in the shade is dry.
fn dry(tab: BrowserTab, socks: [Int], rest: [Int], pulls: Int) {
  tab.click("Middle")
  choose(tab, socks)
  tab.click("Bottom")
  choose(tab, rest)
  press_times(tab, "right", pulls)
  wait(31s)
}

test "the stars are kept if you leave as soon as the last basket is back" {
  set_time_limit(3m)
  tab = start_brisk_monday()
  dry(tab, [1, 2], [0], 13)
  choose(tab, [0, 1, 2])
  dry(tab, [5, 6], [3, 4], 7)
  choose(tab, [3, 4, 5, 6])
  dry(tab, [9, 10], [7, 8], 2)
  choose(tab, [7, 8, 9])
  tab.click(css("#garment-10"))
  tab.click("Take in")
  expect tab.texts(css(".basket p")) == ["Returned", "Returned", "Returned"]
  tab.reload()
  expect stars_shown(tab) == [3, 0, 0, 0, 0, 0]
}

test "a star is kept if the sock that earns it is still being reeled in at sunset" {
  set_time_limit(3m)
  tab = start_brisk_monday()
  dry(tab, [1, 2], [0], 13)
  choose(tab, [0, 1, 2])
  dry(tab, [5, 6], [3, 4], 7)
  wait_until(tab, "17:30")
  choose(tab, [3, 4, 5])
  press_times(tab, "right", 20)
  wait_until(tab, "17:59")
  tab.click(css("#garment-6"))
  wait_until(tab, "18:00")
  expect tab.count(css("#hung-6")) == 1
  wait(600ms)
  expect tab.texts(css(".basket.complete p")) == ["Returned", "Returned late"]
  tab.reload()
  expect stars_shown(tab) == [1, 0, 0, 0, 0, 0]
}

test "a bad day doesn't take away the stars of a good one" {
  set_time_limit(2m)
  tab = open_with(`{"best": {"monday": 2, "tuesday": 3}, "pace": "brisk", "has_sound": false}`)
  expect stars_shown(tab) == [2, 3, 0, 0, 0, 0] and tab.is_visible("Start Wednesday")
  tab.click(css("#play-monday"))
  wait_until_evening(tab)
  expect tab.is_visible(role(:img, "0 of 3 stars"))
  tab.click("Choose a day")
  expect stars_shown(tab) == [2, 3, 0, 0, 0, 0]
}

test "a damaged save starts afresh, and then remembers the pace" {
  tab = open_with(`{"best": {"monday": 9}}`)
  expect stars_shown(tab) == [0, 0, 0, 0, 0, 0]
  for button in ["Start Monday", "Pause and help", "Gentle"] { tab.click(button) }
  tab.reload()
  for button in ["Start Monday", "Pause and help"] { tab.click(button) }
  expect tab.attribute("Gentle", "aria-pressed") == "true"
}

test "a week's stars from before there was a Saturday are kept, and it's offered next" {
  tab = open_with(
    `{"best": {"monday": 3, "tuesday": 3, "wednesday": 3, "thursday": 3, "friday": 3}}`
  )
  expect stars_shown(tab) == [3, 3, 3, 3, 3, 0]
  tab.click("Start Saturday")
  expect tab.texts(role(:timer)) == ["Saturday 8:00"] and tab.count(css(".basket")) == 6
}

test "once every day has a star, the first of those with the fewest is offered" {
  tab = open_with(
    `{"best": {"monday": 3, "tuesday": 2, "wednesday": 1, "thursday": 3, "friday": 1, "saturday": 2}}`
  )
  expect stars_shown(tab) == [3, 2, 1, 3, 1, 2] and tab.is_visible("Start Wednesday")
}
