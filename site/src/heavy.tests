// Playing with lines that bear only so much.
import test_tabs { BrowserTab, css }
import ./playing { across, choose, drag, loads, notices, start, wait_until }

with test_tabs

test "of two sheets that are clicked at once, the second has to go on another line" {
  tab = start(weekday: "wednesday")
  choose(tab, [0, 1])
  expect notices(tab) == ["The sheet weighs 5, and the top line can take 2 more."]
  expect tab.count(css(".hung")) == 1 and across(tab, 0) == 60 and tab.is_visible("9 spare pins")
  expect loads(tab) == ["5 of 7", "0 of 7", "0 of 7"]
    and tab.count(css("#garment-1.too-heavy")) == 1
  choose(tab, [2, 3])
  expect loads(tab) == ["7 of 7", "0 of 7", "0 of 7"]
  expect tab.texts(css(".hint"))
    == ["The red line can’t bear anything that’s waiting. Try another line."]
  tab.click("Middle")
  choose(tab, [1])
  expect tab.count(css("#line-middle #hung-1")) == 1
  expect loads(tab) == ["7 of 7", "5 of 7", "0 of 7"]
  expect tab.attribute("Middle", "aria-description") == "Carries 5 of 7"
}

test "W, or a click on an owner, passes over a towel that's too heavy, until nothing else is left" {
  tab = start(weekday: "tuesday")
  is_by_key = each(true, false)
  for _ in 0..4 {
    expect notices(tab) == []
    if is_by_key { tab.press("w") } else { tab.click(css("#window-rao .caller")) }
  }

  expect [0, 1, 2, 3].map(id => tab.count(css("#line-top #hung-{id}"))) == [1, 0, 1, 1]
  expect loads(tab)[0] == "6 of 7"
  expect notices(tab) == ["The towel weighs 4, and the top line can take 1 more."]
}

test "a full line holds until the wind takes its sheet, and is then lighter" {
  set_time_limit(2m)
  tab = start(weekday: "wednesday")
  choose(tab, [0, 2, 3])
  wait_until(tab, "9:29")
  expect loads(tab)[0] == "7 of 7"
  wait_until(tab, "9:55")
  expect loads(tab)[0] == "2 of 7" and tab.is_disabled("Nonna Pia’s sheet, blown away")
}

test "a towel that has stopped dripping leaves the strength for another" {
  set_time_limit(2m)
  tab = start(weekday: "tuesday")
  tab.click(css("#garment-0"))
  drag(tab, 320.0, 90, 400)
  wait_until(tab, "8:45")
  choose(tab, [1])
  expect loads(tab)[0] == "4 of 7"
  expect notices(tab).has("The towel weighs 4, and the top line can take 3 more.")
  wait_until(tab, "8:55")
  expect loads(tab)[0] == "2 of 7"
  tab.click(css("#garment-0"))
  tab.click("Take in")
  expect loads(tab)[0] == "0 of 7" and tab.texts(css("#garment-0, #garment-1")) == ["2", "4"]
  choose(tab, [0, 1])
  expect loads(tab)[0] == "6 of 7"
}

fn percent_dry(tab: BrowserTab, id: Int) -> Int {
  tab.texts(css("#garment-{id}"))[0].cut('%').0.to_int() else panic("it shows no percentage")
}

test "a towel that's dripped on gets damper, but no heavier" {
  set_time_limit(2m)
  tab = start(weekday: "tuesday")
  tab.click("Middle")
  tab.click(css("#garment-0"))
  drag(tab, 525.0, 90, 430)
  wait_until(tab, "8:55")
  before = percent_dry(tab, 0)
  tab.click(css("#garment-0"))
  tab.click("Top")
  choose(tab, [1])
  wait_until(tab, "9:45")
  expect tab.count(css("#hung-0.exposed-drip")) == 1 and percent_dry(tab, 0) < before
  expect loads(tab) == ["4 of 7", "2 of 7", "0 of 7"]
}
