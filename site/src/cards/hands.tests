import test_tabs { css, wait }
import ../playing { choose, start, wait_until }

with test_tabs

test "pins move between the bag and the garment at your window" {
  tab = start()
  expect tab.is_visible("Nothing is within reach.") and tab.is_visible("8 spare pins")
  expect ["Add a pin", "Remove a pin", "Take in"].all(button => tab.is_disabled(button))
  choose(tab, [0])
  for _ in 0..3 { tab.click("Add a pin") }
  expect tab.is_disabled("Add a pin") and tab.count(css("#hung-0 .pin")) == 4
  expect tab.is_visible("4 spare pins") and tab.count(css(".pin-bag .pin")) == 4

  choose(tab, [1, 2])
  for _ in 0..2 { tab.click("Add a pin") }
  expect tab.is_disabled("Add a pin") and tab.is_visible("0 spare pins")
  for _ in 0..3 { tab.click("Remove a pin") }
  expect tab.is_disabled("Remove a pin") and tab.is_visible("3 spare pins")
}

test "a damp sock can be taken in, and is just as damp when it's hung on another line" {
  tab = start()
  tab.click(css("#garment-1"))

  // In the shade a sock loses 30 of its 456 drops in ten minutes.
  wait_until(tab, "8:40")
  expect tab.texts(css(".at-hand")) == ["Mrs. Okafor’s sock 26% dry, in the shade, 1 pin"]
  expect tab.texts(css("#garment-1")) == ["26% dry"]
  expect tab.attribute(css("#hung-1 .progress"), "stroke-dasharray") == "26 100"

  // The sock is 46 long, and the lower 74% of it is dark.
  expect tab.attribute(css("#hung-1 .damp"), "y") == "11.96"
  expect tab.attribute(css("#hung-1 .damp"), "height") == "34.04"
  tab.click("Take in")
  wait_until(tab, "8:57")
  tab.click("Middle")
  tab.click(css("#garment-1"))
  wait(200ms)
  expect tab.count(css("#line-middle .hung")) == 1 and tab.texts(css("#garment-1")) == ["26% dry"]
}
