import test_tabs { css }
import ../playing { choose, press_times, set_pace, start, translation, wait_until }

with test_tabs

// Monday's first wind comes at 11:15. It's a gust on the top line, and a breeze on the middle one.
test "the wind takes just the garments that it warned of" {
  set_time_limit(2m)
  tab = start()
  wait_until(tab, "10:10")
  choose(tab, [0, 1, 4])
  expect tab.texts(css(".forecast header")) == ["The air is still"]
  expect tab.count(css(".ripples, .tag")) == 0

  wait_until(tab, "10:46")
  expect tab.texts(css(".forecast header")) == ["Wind in 9 s 2 pins short"]
  expect tab.texts(css(".forecast dd")) == ["Gust", "Breeze", "Calm"]
  expect tab.texts(css(".wind-label")) == ["‹ Gust", "‹ Breeze"] and tab.count(css(".ripples")) == 2
  expect [0, 1, 4].map(id => tab.texts(css("#hung-{id} .tag")).join("")) == ["+1", "", "+1"]
  expect 710.0 < translation(tab, "#ripples-top") < 713.0
  expect tab.name_of(css("#garment-0")) == "Reel in Mrs. Okafor’s shirt, 1 pin short"
  expect tab.texts(css(".basket .wanted")) == ["+1", "+1"]

  tab.click("Add a pin")
  expect tab.is_visible("1 pin short") and tab.count(css("#hung-4 .tag")) == 0

  wait_until(tab, "11:32")
  expect tab.texts(css(".forecast header")) == ["Here it comes! All secure"]
  expect 110.0 <= translation(tab, "#ripples-top") <= 130.0
  expect tab.count(css("#window-okafor .mood-sorry, #window-lindqvist .mood-hopeful")) == 2
  expect tab.count(css(".flight")) == 1 and tab.is_disabled("Mrs. Okafor’s shirt, blown away")
  wait_until(tab, "11:48")
  expect [0, 1, 4].map(id => tab.count(css("#hung-{id}"))) == [0, 1, 1]
  expect tab.count(css(".flight, .ripples")) == 0 and tab.is_visible("4 spare pins")
}

// Thursday's first wind is a squall on the top line at 9:00, and is seen 16 seconds earlier.
test "a shirt on the back strand is tagged as soon as the wind is seen, and then flies" {
  set_time_limit(2m)
  tab = start(weekday: "thursday")
  choose(tab, [0])
  press_times(tab, "left", 10)
  wait_until(tab, "8:05")
  expect tab.count(css(".tag")) == 0
  wait_until(tab, "8:07")
  expect tab.texts(css(".forecast header")) == ["Wind in 16 s 1 pin short"]
  expect tab.texts(css("#hung-0 .tag")) == ["+1"]

  // It hangs 300 from the far pulley, which takes the squall ten minutes.
  wait_until(tab, "9:09")
  expect tab.count(css("#hung-0")) == 1 and tab.count(css(".flight")) == 0
  wait_until(tab, "9:11")
  expect tab.count(css("#hung-0")) == 0 and tab.count(css(".flight")) == 1
}

test "the seconds until the wind comes follow the pace" {
  tab = start(weekday: "thursday")
  wait_until(tab, "8:30")
  expect tab.attribute(css("progress"), "value") == "90" and tab.is_visible("Wind in 9 s")
  for (pace, forecast) in [("Gentle", "Wind in 15 s"), ("Brisk", "Wind in 6 s")] {
    set_pace(tab, pace)
    expect tab.is_visible(forecast)
  }
}
