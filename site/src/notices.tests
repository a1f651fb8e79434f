import ./rules/rope { Line }

fn too_heavy(line: Line, kind: Kind, weight: Int, spare: Int) -> Text {
  reason(:too_heavy(TooHeavy { line, kind, weight, spare }))
}

test "a refusal says why, in good English" {
  expect reason(:no_room(:top, :sheet)) == "The top line has no room for the sheet."
  expect too_heavy(:middle, :sheet, 5, 2)
    == "The sheet weighs 5, and the middle line can take 2 more."
  expect too_heavy(:bottom, :trousers, 3, 0)
    == "The trousers weigh 3, and the bottom line can take no more."
  expect reason(:too_windy(TooWindy { line: :top, kind: :shirt, needed: 2, pins: 1 }))
    == "The shirt needs 2 pins in the top line’s wind, and has 1."
  expect reason(:too_windy(TooWindy { line: :middle, kind: :trousers, needed: 1, pins: 0 }))
    == "The trousers need 1 pin in the middle line’s wind, and have none."
}
