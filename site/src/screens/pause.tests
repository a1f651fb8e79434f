import test_tabs { BrowserTab, css, role, wait }
import ../playing {
  across, choose, clock, courtyard, open_with, press_times, set_pace, start, wait_until, x_at,
}

with test_tabs

// A hidden tab has no frames, so it's the wait afterward that would show a clock still running.
fn look_away(tab: BrowserTab) {
  tab.hide()
  wait(1m)
  tab.show()
  wait(2s)
}

fn is_paused(tab: BrowserTab) -> Bool { tab.is_visible(role(:dialog, "Tea break")) }

fn hold(tab: BrowserTab, key: Str, repeats: Int = 0) {
  tab.key_down(key)
  for _ in 0..repeats { tab.key_repeat(key) }
  tab.key_up(key)
}

test "nothing moves during a break" {
  tab = start()
  wait_until(tab, "8:10")
  tab.press("p")
  tab.press("w")
  wait(1m)
  expect is_paused(tab)
  tab.press("escape")
  expect clock(tab) == "8:10"
  press_times(tab, "p", 2)
  wait_until(tab, "8:20")
  expect tab.count(css(".hung")) == 0
}

test "P ends a break even if it's held a moment too long" {
  tab = start()
  tab.press("p")
  hold(tab, "p", repeats: 1)
  expect not is_paused(tab)
}

test "P ends a break with Caps Lock on" {
  tab = start()
  tab.press("p")
  hold(tab, "P")
  expect not is_paused(tab)
}

test "the browser's shortcut for printing doesn't end a break" {
  tab = start()
  for key in ["p", "ctrl+p"] { tab.press(key) }
  expect is_paused(tab)
}

test "a key ends a break just if it would begin one, however long it's held" {
  set_time_limit(3m)
  tab = start()
  modifier = each("", "ctrl", "alt", "meta", "shift")
  if modifier != "" { tab.key_down(modifier) }
  for key in ["p", "P", "w", "up"] {
    for repeats in 0..3 {
      hold(tab, key, repeats: repeats)
      begins_one = is_paused(tab)
      expect begins_one == (modifier == "" and key is "p" | "P")
      if not begins_one { tab.click("Pause and help") }
      hold(tab, key, repeats: repeats)
      expect is_paused(tab) != begins_one
      if not begins_one { tab.click("Carry on") }
    }
  }
}

test "the day pauses each time that the window loses the focus, and waits for you to carry on" {
  tab = start()
  for time in ["8:05", "8:10"] {
    wait_until(tab, time)
    expect not is_paused(tab)
    look_away(tab)
    expect is_paused(tab) and clock(tab) == time
    tab.click("Carry on")
  }
}

test "losing the focus before a day has begun pauses nothing" {
  tab = open_with(`{"has_sound": false}`)
  look_away(tab)
  expect not is_paused(tab) and tab.is_enabled("Start Monday")
}

test "the gentle pace takes thirty seconds over an hour" {
  tab = start()
  set_pace(tab, "Gentle")
  wait(30500ms)
  expect clock(tab) == "9:00"
}

test "the steady pace takes ninety seconds over five hours, and the brisk one takes sixty" {
  set_time_limit(2m)
  (pace, duration) = each(("Steady", 90100ms), ("Brisk", 60100ms))
  tab = start()
  set_pace(tab, pace)
  wait(duration)
  expect clock(tab) == "13:00"
}

test "the help explains weight and the sun" {
  tab = start()
  tab.click("Pause and help")
  expect tab.has_text(css(".help"), "Each bears a weight of 7")
  expect tab.has_text(css(".help"), "widest on the windy top line")
}

test "starting over empties the lines and turns back the clock" {
  tab = start(weekday: "thursday")
  choose(tab, [0, 1])
  wait_until(tab, "8:12")
  for button in ["Pause and help", "Start over"] { tab.click(button) }
  expect tab.texts(role(:timer)) == ["Thursday 8:00"] and tab.is_visible("6 spare pins")
  wait_until(tab, "8:02")
  expect tab.count(css(".hung")) == 0
  for button in ["Pause and help", "Give up"] { tab.click(button) }
  expect tab.is_visible("Start Monday")
}

test "a break in the middle of a drag lets go of the line" {
  tab = start()
  choose(tab, [0])
  tab.point_at(courtyard(), x_at(170), 320.0)
  tab.pointer_down()
  tab.point_at(courtyard(), x_at(280), 320.0)
  tab.press("p")
  tab.pointer_up()
  tab.click("Carry on")
  tab.point_at(courtyard(), x_at(440), 320.0)
  expect across(tab, 0) == 170
}
