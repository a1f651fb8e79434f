fn weights(water: fn(Kind) -> Int) -> List<Int> {
  Kind.all.map(kind => Garment { kind, owner: :pia, water: water(kind), place: :basket }.weight())
}

test "trousers, towels and sheets weigh more for just as long as they drip" {
  expect weights(kind => kind.soaked) == [1, 2, 2, 3, 4, 5]
  expect weights(_ => 801)[3..] == [3, 4, 5]
  expect weights(_ => 800) == [1, 2, 2, 2, 2, 3] and weights(_ => 0) == [1, 2, 2, 2, 2, 3]
}
