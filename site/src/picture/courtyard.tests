import test_tabs { css }
import ../playing { across, choose, drag, start, wait_until }

with test_tabs

test "garments go on the line side by side, and reeling one in moves them all" {
  tab = start()
  choose(tab, [0, 1, 2])
  expect [0, 1, 2].map(id => across(tab, id)) == [143, 90, 60]
  expect tab.count(css("#line-top .pin")) == 3
  choose(tab, [1])
  expect [0, 1, 2].map(id => across(tab, id)) == [113, 60, 30]
}

test "the beam is drawn where the lines are lit" {
  set_time_limit(2m)
  tab = start()
  wait_until(tab, "13:00")

  // That's 260 wide at the top line's laundry, 250 down, and 140 at the bottom line's, 660 down.
  expect tab.attribute(css(".beam"), "points") == "242,62 558,62 450,800 350,800"
}

test "at 13:00, a sock has to go further out for the sun on each lower line" {
  set_time_limit(2m)
  tab = start()
  wait_until(tab, "13:00")
  for (line, y, distance, exposed) in [
    ("Top", 320.0, 60, "sun"),
    ("Middle", 525.0, 60, "shade"),
    ("Middle", 525.0, 100, "sun"),
    ("Bottom", 730.0, 100, "shade"),
  ] {
    tab.click(line)
    tab.click(css("#garment-1"))
    drag(tab, y, 170, 170 + distance)
    expect across(tab, 1) == 60 + distance
    expect tab.count(css("#hung-1.exposed-{exposed}")) == 1
    tab.click(css("#garment-1"))
    tab.click("Take in")
  }
}

test "a wet towel drips to the ground, and a shirt doesn't" {
  set_time_limit(2m)
  tab = start()
  wait_until(tab, "10:00")
  choose(tab, [3, 0])
  expect tab.count(css(".trickle")) == 1
  expect tab.attribute(css(".trickle"), "x1") == "286"
    and tab.attribute(css(".trickle"), "y2") == "800"
}
