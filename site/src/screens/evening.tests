import test_tabs { BrowserTab, css, role, wait }
import ../playing { choose, press_times, set_pace, start, wait_until, wait_until_evening }

with test_tabs

// This plays Monday as far as Nonna Pia's basket. Mrs. Okafor's goes back at 9:30, and
// Mr. Lindqvist's is left on the lower lines, where one pin is enough for it.
fn dry_the_morning_wash(tab: BrowserTab) {
  choose(tab, [0, 1, 2])
  press_times(tab, "right", 10)
  wait_until(tab, "9:20")
  choose(tab, [0, 1])
  wait_until(tab, "9:30")
  expect tab.texts(css(".basket.owner-okafor p")) == ["Due by 12:00"]
  tab.click("Take in")
  expect tab.texts(css(".basket.owner-okafor p")) == ["Returned"]

  wait_until(tab, "10:00")
  tab.click("Bottom")
  choose(tab, [3, 4, 5])
  press_times(tab, "right", 7)
  tab.click("Middle")
  choose(tab, [6])
  wait_until(tab, "12:00")
}

test "the evening tells of a basket on time, a late one, and one that blew away" {
  set_time_limit(3m)
  tab = start()
  dry_the_morning_wash(tab)

  // One pin holds a sock in the gust at 13:30, but not a sheet or a dress.
  choose(tab, [9, 10])
  tab.click("Top")
  choose(tab, [7, 8])
  wait_until(tab, "14:50")
  choose(tab, [3, 4, 5, 10, 9])
  wait_until(tab, "15:01")
  tab.click("Take in")
  expect tab.texts(css(".basket p")) == ["Returned", "Returned late", "Incomplete"]
  expect tab.count(css(".mood-delighted")) == 2

  // Nothing is left to do, so the evening comes early.
  wait(4s)
  expect tab.texts(css(".dusk p"))
    == ["You returned 2 of 3 baskets, 1 of them late. 2 garments now decorate the neighborhood."]
  expect tab.is_visible(role(:img, "1 of 3 stars"))
  expect tab.texts(css(".street li")) == [
    "Mrs. Okafor Returned at 9:30 You’re given a slice of ginger cake.",
    "Mr. Lindqvist Returned at 15:01 It was due by 15:00.",
    "Nonna Pia 2 of 4 back and dry A sheet is on the general’s sword. A dress is flying from the weathervane.",
  ]
  expect tab.count(css(".stray")) == 2 and tab.count(css(".stray .fabric-pia")) == 2
  expect tab.count(css(".perch-statue .cut-sheet, .perch-weathervane .cut-dress")) == 2

  tab.click("On to Tuesday")
  expect tab.texts(role(:timer)) == ["Tuesday 8:00"]
  tab.reload()
  expect tab.count(css(".earned")) == 1 and tab.count(css("#play-monday .earned")) == 1
}

test "at sunset, laundry that's dry but still outside doesn't count" {
  set_time_limit(3m)
  tab = start()
  set_pace(tab, "Brisk")
  tab.click("Bottom")
  choose(tab, [0, 1, 2])
  wait_until(tab, "17:14")
  choose(tab, [0, 1])
  expect tab.texts(css("#garment-2")) == ["Dry"]
  wait_until_evening(tab)
  expect tab.is_visible("You returned 0 of 3 baskets. Not so much as a sock got away.")
  expect tab.texts(css(".street li"))[0]
    == "Mrs. Okafor 2 of 3 back and dry The sun set with 1 still to do."
  expect tab.is_visible(role(:img, "0 of 3 stars")) and tab.count(css(".stray")) == 0
}

test "the evening tells of one lost pair of trousers, and the day can be played again" {
  set_time_limit(3m)
  tab = start(weekday: "friday")
  choose(tab, [1])
  tab.press("a")
  wait_until_evening(tab)
  expect tab.texts(css(".dusk p"))
    == ["You returned 0 of 6 baskets. One garment now decorates the neighborhood."]
  expect tab.texts(css(".street li"))[0]
    == "Mr. Lindqvist 0 of 4 back and dry A pair of trousers is on the general’s sword. The sun set with 3 still to do."
  tab.click("Play Friday again")
  expect tab.texts(role(:timer)) == ["Friday 8:00"] and tab.count(css(".hung")) == 0
  expect tab.is_visible("12 spare pins")
}

test "Friday's evening leads on to Saturday, whose own evening ends the week" {
  set_time_limit(3m)
  tab = start(weekday: "friday")
  set_pace(tab, "Brisk")
  wait_until_evening(tab)
  tab.click("On to Saturday")
  wait_until_evening(tab)
  expect tab.texts(css("nav button")) == ["Choose a day", "Play Saturday again"]
}
