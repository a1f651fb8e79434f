fn pins_by_force(kind: Kind) -> List<Int> { Force.all.map(force => pins_needed(kind, force)) }

test "bigger things need more pins" {
  expect pins_by_force(:sock) == [0, 1, 1, 1, 2]
  expect pins_by_force(:towel) == [0, 1, 1, 2, 2]
  expect pins_by_force(:trousers) == [0, 1, 1, 2, 2]
  expect pins_by_force(:shirt) == [0, 1, 2, 2, 3]
  expect pins_by_force(:dress) == [0, 1, 2, 3, 3]
  expect pins_by_force(:sheet) == [0, 1, 2, 3, 4]
}

test "a gust reaches the far end first, and has gone from there when it reaches you" {
  gust = Gust { arrives: 100, top: :gale, bottom: :breeze }
  expect gust.force_at(:top, 480, 99) == :calm and gust.force_at(:top, 480, 100) == :gale
  expect gust.force_at(:top, 0, 147) == :calm and gust.force_at(:top, 0, 148) == :gale
  expect gust.force_at(:top, 480, 148) == :calm
  expect gust.force_at(:middle, 0, 148) == :calm and gust.force_at(:bottom, 0, 148) == :breeze
}

test "a gust is in sight from its warning until its tail has passed you" {
  gusts = [Gust { arrives: 200 }, Gust { arrives: 600 }]
  expect [39, 40, 268, 269, 440].map(tick => in_sight(gusts, tick)?.arrives else 0)
    == [0, 200, 200, 0, 600]
}

test "gusts are refused if they're out of order, or if one would hide the next one's warning" {
  expect [-100, 200, 428, 429].map(arrives => {
    Gusts.of([Gust { arrives: 200 }, Gust { arrives }]) is not none
  }) == [false, false, false, true]
}
