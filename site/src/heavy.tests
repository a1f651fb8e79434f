// Playing with lines that bear only so much.
import test_tabs { BrowserTab, css }
import ./playing { choose, drawn_x, start }

with test_tabs

fn notices(tab: BrowserTab) -> List<Text> {
  tab.texts(css(".toast")).map(it => it.replace(" ×", ""))
}

test "of two sheets that are clicked at once, the second has to go on another line" {
  tab = start(weekday: "wednesday")
  choose(tab, [0, 1])
  expect notices(tab) == ["The sheet weighs 5, and the top line can take 2 more."]
  expect tab.count(css(".hung")) == 1 and drawn_x(tab, 0) == 220 and tab.is_visible("9 spare pins")
  choose(tab, [2, 3])
  expect tab.count(css("#line-top .hung")) == 3
  expect tab.texts(css(".hint"))
    == ["The red line can’t bear anything that’s waiting. Try another line."]
  tab.click("Middle")
  choose(tab, [1])
  expect tab.count(css("#line-middle #hung-1")) == 1
}

test "W, or a click on an owner, passes over a towel that's too heavy, until nothing else is left" {
  tab = start(weekday: "tuesday")
  is_by_key = each(true, false)
  for _ in 0..4 {
    expect notices(tab) == []
    if is_by_key { tab.press("w") } else { tab.click(css("#window-rao .caller")) }
  }

  expect [0, 1, 2, 3].map(id => tab.count(css("#line-top #hung-{id}"))) == [1, 0, 1, 1]
  expect notices(tab) == ["The towel weighs 4, and the top line can take 1 more."]
}
