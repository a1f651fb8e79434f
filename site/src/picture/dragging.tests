import test_tabs { BrowserTab, css, wait }
import ../playing { across, choose, courtyard, drag, red_line, start, x_at }

with test_tabs

fn expect_only_reeled(tab: BrowserTab, reeled: Int, to: Int) {
  for id in 0..3 {
    expect across(tab, id) == if id == reeled { to } else { 60 }
  }
}

test "a drag carries a whole line into the sun, and leaves the other lines alone" {
  tab = start()
  choose(tab, [0, 1])
  tab.click("Middle")
  choose(tab, [2])
  drag(tab, 260.0, 115, 335)
  expect [0, 1, 2].map(id => across(tab, id)) == [333, 280, 60]
  expect tab.count(css(".exposed-sun")) == 2 and red_line(tab) == :top

  tab.point_at(courtyard(), x_at(140), 260.0)
  expect across(tab, 0) == 333
}

test "each line moves alone, whether it's dragged, reeled by a key or fetched from" {
  tab = start()
  for id, line in ["Top", "Middle", "Bottom"] {
    tab.click(line)
    choose(tab, [id])
  }

  for id, y in [320.0, 525.0, 730.0] {
    drag(tab, y, 170, 280)
    expect_only_reeled(tab, id, 170)
    tab.press("right")
    expect_only_reeled(tab, id, 194)
    choose(tab, [id])
    expect_only_reeled(tab, id, 60)
  }
}

test "a garment on the back strand follows the pointer too, and a click reels it in" {
  tab = start()
  choose(tab, [0])
  drag(tab, 320.0, 445, 115)
  expect across(tab, 0) == 270
  drag(tab, 205.0, 280, 390)
  expect across(tab, 0) == 380
  drag(tab, 205.0, 380, 383)
  expect across(tab, 0) == 60
}

test "a second finger is ignored, and a touch that's interrupted chooses nothing" {
  tab = start()
  choose(tab, [0])
  tab.finger_down(courtyard(), x_at(170), 320.0)
  tab.finger_down(courtyard(), x_at(170), 500.0, finger: 2)
  tab.finger_move(courtyard(), x_at(440), 500.0, finger: 2)
  tab.finger_up(finger: 2)
  tab.finger_move(courtyard(), x_at(280), 320.0)
  tab.finger_up()
  expect across(tab, 0) == 170

  tab.finger_down(courtyard(), x_at(170), 280.0)
  tab.cancel_touch()
  wait(800ms)
  expect across(tab, 0) == 170
  tab.finger_down(courtyard(), x_at(170), 280.0)
  tab.finger_up()
  wait(800ms)
  expect across(tab, 0) == 60
}
