import test_tabs { BrowserTab, css, role, wait }
import ./playing { open_with }

with test_tabs

fn stars_shown(tab: BrowserTab) -> List<Int> {
  Weekday.all.map(weekday => tab.count(css("#play-{weekday.name} .earned")))
}

test "a bad day doesn't take away the stars of a good one" {
  set_time_limit(2m)
  tab = open_with(`{"best": {"monday": 2, "tuesday": 3}, "pace": "brisk", "has_sound": false}`)
  expect stars_shown(tab) == [2, 3, 0, 0, 0] and tab.is_visible("Start Wednesday")
  tab.click(css("#play-monday"))
  wait(125s)
  expect tab.is_visible(role(:img, "0 of 3 stars"))
  tab.click("Choose a day")
  expect stars_shown(tab) == [2, 3, 0, 0, 0]
}

test "a damaged save starts afresh, and then remembers the pace" {
  tab = open_with(`{"best": {"monday": 9}}`)
  expect stars_shown(tab) == [0, 0, 0, 0, 0]
  for button in ["Start Monday", "Pause and help", "Gentle"] { tab.click(button) }
  tab.reload()
  for button in ["Start Monday", "Pause and help"] { tab.click(button) }
  expect tab.attribute("Gentle", "aria-pressed") == "true"
}
