import test_tabs { css }
import ../playing { choose, drawn_x, start, wait_until }

with test_tabs

test "garments go on the line side by side, and reeling one in moves them all" {
  tab = start()
  choose(tab, [0, 1, 2])
  expect [0, 1, 2].map(id => drawn_x(tab, id)) == [303, 250, 220]
  expect tab.count(css("#line-top .pin")) == 3
  choose(tab, [1])
  expect [0, 1, 2].map(id => drawn_x(tab, id)) == [273, 220, 190]
}

test "the beam is drawn where the lines are lit" {
  set_time_limit(2m)
  tab = start()
  wait_until(tab, "13:00")
  expect tab.attribute(css(".beam"), "points") == "300,62 500,62 500,800 300,800"
}

test "a wet towel drips to the ground, and a shirt doesn't" {
  set_time_limit(2m)
  tab = start()
  wait_until(tab, "10:00")
  choose(tab, [3, 0])
  expect tab.count(css(".trickle")) == 1
  expect tab.attribute(css(".trickle"), "x1") == "286"
    and tab.attribute(css(".trickle"), "y2") == "800"
}
