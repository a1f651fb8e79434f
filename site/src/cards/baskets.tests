import test_tabs { BoundingBox, BrowserTab, css, wait }
import ../measuring { are_apart, boxes }
import ../playing { choose, junos_wash, start, wait_until }

with test_tabs

test "a basket comes when its card says, and is overdue a minute after it's due" {
  set_time_limit(2m)
  tab = start()
  expect tab.texts(css(".basket h2")) == ["Mrs. Okafor", "Mr. Lindqvist", "Nonna Pia"]
  wait_until(tab, "9:59")
  expect tab.texts(css(".basket p")) == ["Due by 12:00", "Comes at 10:00", "Comes at 12:00"]
  expect tab.is_disabled("Mr. Lindqvist’s towel, still indoors")
  wait_until(tab, "10:00")
  expect tab.is_enabled("Hang Mr. Lindqvist’s towel, weight 4")
  wait_until(tab, "12:00")
  expect tab.texts(css(".basket p")) == ["Due by 12:00", "Due by 15:00", "Due by 17:00"]
  wait_until(tab, "12:01")
  expect tab.texts(css(".overdue p")) == ["Was due 12:00"]
}

test "every percentage says that it's dryness, and fits its own button on any screen" {
  set_time_limit(2m)
  tab = start(weekday: "wednesday")
  choose(tab, [0, 2, 3])
  tab.click("Middle")
  choose(tab, [1])
  wait_until(tab, "8:55")
  figures = tab.screen().split('%').list()
  expect figures[1..].all(after => after.starts_with(" dry"))
  expect tab.count(css(".mark", showing: "% dry")) == 4
  for (width, height) in [(1920, 1080), (1024, 600), (740, 360), (667, 375), (360, 740)] {
    tab.resize(width, height)
    buttons = boxes(tab, ".basket button")
    for mark in boxes(tab, ".mark:not(.wanted)") {
      expect buttons.count(it => it.overlaps(mark)) == 1 and mark.height < 20.0
    }
  }
}

fn grown(box: BoundingBox, margin: F64) -> BoundingBox {
  BoundingBox {
    x: box.x - margin,
    y: box.y - margin,
    width: box.width + 2.0 * margin,
    height: box.height + 2.0 * margin,
  }
}

// Every garment has a tag the second time, including the one that a sideways phone puts below.
test "on a phone, there's a clear gap between any two marks on a card" {
  set_time_limit(2m)
  tab = junos_wash()
  for marks_shown in [6, 10] {
    for (width, height) in [(360, 640), (390, 800), (667, 375), (640, 360), (844, 390)] {
      tab.resize(width, height)
      marks = boxes(tab, ".basket.owner-juno .mark")
      expect marks.size == marks_shown and not tab.overflows_horizontally(css(".basket, .drying"))
      for i, mark in marks { expect are_apart([grown(mark, 5.0)], marks[..i]) }
    }

    for id in 8..12 {
      tab.click(css("#garment-{id}"))
      tab.press("a")
    }
  }
}

fn marked(tab: BrowserTab) -> List<Int> {
  [0, 1, 2, 3].filter(id => tab.count(css("#garment-{id}.too-heavy")) == 1)
}

test "a card gives the weight of what's waiting, and marks what the red line can't bear" {
  tab = start(weekday: "wednesday")
  expect tab.texts(css(".weight")) == ["5", "5", "1", "1"] and marked(tab) == []

  // The sheet counts against the others, but not against itself, while room is made for it.
  for id in [2, 0] { tab.click(css("#garment-{id}")) }
  expect tab.count(css("#hung-0")) == 0 and marked(tab) == [1]
  wait(800ms)
  expect tab.texts(css(".weight")) == ["5", "1"] and marked(tab) == [1]
  expect tab.name_of(css("#garment-1"))
    == "Hang Nonna Pia’s sheet, weight 5, too heavy for the top line"
  expect tab.name_of(css("#garment-3")) == "Hang Nonna Pia’s sock, weight 1"
  tab.click("Middle")
  expect marked(tab) == [] and tab.is_enabled("Hang Nonna Pia’s sheet, weight 5")
}
