// Moving a garment straight to the next line.
import test_tabs { css, wait }
import ./playing {
  choose, drag, loads, notices, pins_on, press_times, red_line, spot, start, wait_until,
}

with test_tabs

test "a shirt is moved down with its pins, as dry as it was" {
  tab = start()
  choose(tab, [0])
  tab.click("Add a pin")
  wait_until(tab, "8:30")
  expect tab.texts(css("#garment-0")) == ["11% dry"]
  tab.click("Move down")
  expect spot(tab, 0) == (:middle, 60) and pins_on(tab, 0) == 2 and tab.is_visible("6 spare pins")
  expect tab.texts(css("#garment-0")) == ["11% dry"]
  expect red_line(tab) == :middle and loads(tab) == ["0 of 7", "2 of 7", "0 of 7"]
}

test "the new line is reeled to make room, and the old one stays where it is" {
  tab = start()
  tab.click("Middle")
  choose(tab, [1])
  tab.click("Top")
  choose(tab, [2, 0])
  expect spot(tab, 2) == (:top, 113)
  tab.press("shift+down")
  expect [0, 1, 2].map(id => spot(tab, id)) == [(:middle, 60), (:middle, 113), (:top, 113)]
  expect loads(tab) == ["1 of 7", "3 of 7", "0 of 7"]
}

test "a shirt that's moved out of a squall's way loses its tag, and stays on" {
  set_time_limit(2m)
  tab = start(weekday: "thursday")
  choose(tab, [0])
  wait_until(tab, "8:30")
  expect tab.texts(css(".tag")) == ["+1"]
  tab.click("Move down")
  expect tab.texts(css(".tag")) == []
  wait_until(tab, "9:30")
  expect spot(tab, 0) == (:middle, 60) and pins_on(tab, 0) == 1
}

test "a sock is moved up from under a drip" {
  tab = start(weekday: "tuesday")
  choose(tab, [0])
  tab.click("Middle")
  choose(tab, [2])
  expect tab.count(css("#hung-2.exposed-drip")) == 1
  tab.click("Move up")
  expect [0, 2].map(id => spot(tab, id)) == [(:top, 103), (:top, 60)]
  expect tab.count(css("#hung-2.exposed-shade")) == 1
  expect loads(tab) == ["5 of 7", "0 of 7", "0 of 7"]
}

test "quick presses move a draped sock to the bottom line, where a plain arrow leaves it" {
  tab = start()
  choose(tab, [1])
  tab.click("Remove a pin")
  expect tab.is_disabled("Move up") and tab.is_enabled("Move down")
  tick = tab.attribute(css("progress"), "value")
  press_times(tab, "shift+down", 3)
  expect tab.attribute(css("progress"), "value") == tick
  expect spot(tab, 1) == (:bottom, 60) and pins_on(tab, 1) == 0 and tab.is_visible("8 spare pins")
  expect tab.is_enabled("Move up") and tab.is_disabled("Move down")
  tab.press("up")
  expect red_line(tab) == :middle and spot(tab, 1) == (:bottom, 60)
}

test "nothing moves with nothing at hand, but a sock that's on its way does" {
  set_time_limit(2m)
  tab = start()
  choose(tab, [0, 1])
  for _ in 0..5 { drag(tab, 320.0, 90, 130) }
  expect tab.is_disabled("Move up") and tab.is_disabled("Move down")
  tab.press("shift+down")
  expect [0, 1].map(id => spot(tab, id)) == [(:top, 313), (:top, 260)] and red_line(tab) == :top
  tab.click(css("#garment-1"))
  expect spot(tab, 1) == (:top, 260)
  tab.press("shift+down")
  expect [0, 1].map(id => spot(tab, id)) == [(:top, 113), (:middle, 60)]
}

test "a dry sock isn't moved during a break, and afterward is moved but stays out" {
  set_time_limit(2m)
  tab = start()
  choose(tab, [1])
  wait_until(tab, "10:40")
  for key in ["p", "shift+down"] { tab.press(key) }
  tab.click("Carry on")
  expect spot(tab, 1) == (:top, 60) and red_line(tab) == :top
  tab.press("shift+down")
  wait(1s)
  expect spot(tab, 1) == (:middle, 60) and pins_on(tab, 1) == 1
  expect tab.count(css("#hung-1 .dry")) == 1
}

test "a sheet isn't moved to a line that can't bear it" {
  tab = start(weekday: "wednesday")
  choose(tab, [0])
  tab.click("Middle")
  choose(tab, [1])
  tab.press("shift+up")
  expect notices(tab) == ["The sheet weighs 5, and the top line can take 2 more."]
  expect [0, 1].map(id => spot(tab, id)) == [(:top, 60), (:middle, 60)]
  expect red_line(tab) == :middle and loads(tab) == ["5 of 7", "5 of 7", "0 of 7"]
}

test "a shirt isn't moved into a squall until it has the pins for it" {
  set_time_limit(2m)
  tab = start(weekday: "thursday")
  tab.click("Middle")
  choose(tab, [0])
  wait_until(tab, "9:02")
  tab.click("Move up")
  expect notices(tab) == ["The shirt needs 2 pins in the top line’s wind, and has 1."]
  expect spot(tab, 0) == (:middle, 60) and tab.is_visible("5 spare pins")
  tab.click("Add a pin")
  tab.click("Move up")
  wait_until(tab, "9:30")
  expect spot(tab, 0) == (:top, 60) and pins_on(tab, 0) == 2
}

test "the keys still work once the button that has the focus is disabled" {
  set_time_limit(2m)
  tab = start()
  choose(tab, [1])
  tab.click("Move down")
  tab.point_at("Move down", 10.0, 10.0)
  tab.pointer_down()
  tab.pointer_up()
  expect tab.is_disabled("Move down")
  tab.press("shift+up")
  expect spot(tab, 1) == (:middle, 60)
}

test "the help lists the keys" {
  tab = start()
  tab.press("p")
  expect tab.texts(css("dialog dl div", showing: "Move"))
    == ["Move up Shift ↑", "Move down Shift ↓"]
}
