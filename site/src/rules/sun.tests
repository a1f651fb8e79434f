expect [0, 2, 3, 195, sunset].map(clock) == ["8:00", "8:00", "8:01", "9:05", "18:00"]

test "the light crosses the courtyard in a day" {
  expect lit(:top, 0) == Stretch { left: 270, right: 470 }
  expect lit(:bottom, 0) == Stretch { left: 330, right: 530 }
  expect lit(each(Line.top, Line.middle, Line.bottom), at(13, 0))
    == Stretch { left: 140, right: 340 }
  expect lit(:top, sunset) == Stretch { left: 10, right: 210 }
}
