expect [0, 2, 3, 195, sunset].map(clock) == ["8:00", "8:00", "8:01", "9:05", "18:00"]

test "the light crosses the courtyard in a day" {
  expect lit(:top, 0) == Stretch { left: 240, right: 500 }
  expect lit(:bottom, 0) == Stretch { left: 360, right: 500 }
  expect Line.all.map(line => lit(line, at(13, 0))).map(it => (it.left, it.right))
    == [(110, 370), (140, 340), (170, 310)]
  expect lit(:top, sunset) == Stretch { left: -20, right: 240 }
}
