import test_tabs { BrowserTab, css, wait }
import ../playing { choose, courtyard, drag, drawn_x, red_line, start }

with test_tabs

fn expect_only_moved(tab: BrowserTab, moved: Int, to: Int) {
  for id in 0..3 {
    expect drawn_x(tab, id) == if id == moved { to } else { 220 }
  }
}

test "a drag carries a whole line into the sun, and leaves the other lines alone" {
  tab = start()
  choose(tab, [0, 1])
  tab.click("Middle")
  choose(tab, [2])
  drag(tab, 260.0, 275.0, 495.0)
  expect [0, 1, 2].map(id => drawn_x(tab, id)) == [493, 440, 220]
  expect tab.count(css(".exposed-sun")) == 2 and red_line(tab) == :top

  tab.point_at(courtyard(), 300.0, 260.0)
  expect drawn_x(tab, 0) == 493
}

test "each line moves alone, whether it's dragged, reeled by a key or fetched from" {
  tab = start()
  for id, line in ["Top", "Middle", "Bottom"] {
    tab.click(line)
    choose(tab, [id])
  }

  for id, y in [320.0, 525.0, 730.0] {
    drag(tab, y, 330.0, 440.0)
    expect_only_moved(tab, id, 330)
    tab.press("right")
    expect_only_moved(tab, id, 354)
    choose(tab, [id])
    expect_only_moved(tab, id, 220)
  }
}

test "a garment on the back strand follows the pointer too, and a click reels it in" {
  tab = start()
  choose(tab, [0])
  drag(tab, 320.0, 605.0, 275.0)
  expect drawn_x(tab, 0) == 430
  drag(tab, 205.0, 440.0, 550.0)
  expect drawn_x(tab, 0) == 540
  drag(tab, 205.0, 540.0, 543.0)
  expect drawn_x(tab, 0) == 220
}

test "a second finger is ignored, and a touch that's interrupted chooses nothing" {
  tab = start()
  choose(tab, [0])
  tab.finger_down(courtyard(), 330.0, 320.0)
  tab.finger_down(courtyard(), 330.0, 500.0, finger: 2)
  tab.finger_move(courtyard(), 600.0, 500.0, finger: 2)
  tab.finger_up(finger: 2)
  tab.finger_move(courtyard(), 440.0, 320.0)
  tab.finger_up()
  expect drawn_x(tab, 0) == 330

  tab.finger_down(courtyard(), 330.0, 280.0)
  tab.cancel_touch()
  wait(800ms)
  expect drawn_x(tab, 0) == 330
  tab.finger_down(courtyard(), 330.0, 280.0)
  tab.finger_up()
  wait(800ms)
  expect drawn_x(tab, 0) == 220
}
