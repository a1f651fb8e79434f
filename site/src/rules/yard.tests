import ./washing { pass, positions }

fn yard_with(kinds: [Kind], pins: Size = 5, gusts: [Gust] = []) -> Yard {
  var yard = Yard(pins, gusts: gusts)
  for kind in kinds { yard.add(kind, :pia, 0) }
  yard
}

test "reeling moves everything on one line, and nothing on the others" {
  var yard = yard_with([:sheet, :sock, :shirt])
  yard.hang(0, :top)
  yard.reel(:top, 200)
  yard.hang(1, :top)
  yard.hang(2, :middle)
  yard.reel(:top, -100)
  expect positions(yard) == [160, 920, 60]
}

test "a garment is hung only where there's room for all of it" {
  var yard = yard_with([:sheet, :sock])
  yard.hang(0, :top)
  yard.reel(:top, 72)
  yard.hang(1, :top)
  expect yard.garments[1].place == :basket
  yard.reel(:top, 1)
  yard.hang(1, :top)
  expect positions(yard) == [133, 60]
}

test "a garment can't be hung twice, or before it's handed over" {
  var yard = yard_with([:sock])
  yard.add(:shirt, :rao, 10)
  yard.hang(0, :top)
  before = copy yard
  yard.hang(0, :middle)
  yard.hang(1, :bottom)
  expect yard == before
}

test "with no pins left, a garment is draped" {
  var yard = yard_with([:sock, :shirt], pins: 1)
  yard.hang(0, :top)
  yard.hang(1, :middle)
  yard.add_pin(1)
  expect yard.garments.map(it => it.pins()) == [1, 0]
  yard.remove_pin(0)
  yard.remove_pin(0)
  yard.add_pin(1)
  expect yard.garments.map(it => it.pins()) == [0, 1] and yard.spare_pins == 0
}

test "a garment takes four pins at most" {
  var yard = yard_with([:sheet], pins: 9)
  yard.hang(0, :top)
  for _ in 0..6 { yard.add_pin(0) }
  expect yard.garments[0].pins() == 4 and yard.spare_pins == 5
}

test "you can't touch what's out of reach" {
  var yard = yard_with([:shirt])
  yard.hang(0, :top)
  yard.reel(:top, each(-46, 46, 480))
  before = copy yard
  yard.add_pin(0)
  expect yard == before
  yard.remove_pin(0)
  yard.take_in(0)
  expect yard == before
}

test "a damp garment goes back to its basket, and frees its pins" {
  var yard = yard_with([:shirt])
  yard.hang(0, :top)
  yard.add_pin(0)
  yard.reel(:top, each(-45, 45))
  yard.take_in(0)
  expect yard.garments[0].place == :basket and yard.spare_pins == 5
}

test "a sheet holds when the pull equals the grip, and flies with a pin fewer" {
  var yard = yard_with([:sheet, :sheet], gusts: [Gust { arrives: 10, top: :gust, middle: :gust }])
  yard.hang(0, :top)
  yard.add_pin(0)
  yard.hang(1, :middle)
  expect yard.garments.map(it => yard.missing_pins(it)) == [0, 1]
  pass(edit yard, 100)
  expect yard.garments.map(it => it.is_lost()) == [false, true]
  expect yard.garments[1].place is :flown(_, 52) and yard.spare_pins == 2
}

test "a draped sock flies in a breeze, but not on a line that stays calm" {
  var yard = yard_with([:sock, :sock], pins: 0, gusts: [Gust { arrives: 10, bottom: :breeze }])
  yard.hang(0, :top)
  yard.hang(1, :bottom)
  pass(edit yard, 100)
  expect yard.garments.map(it => it.is_lost()) == [false, true]
}

test "a gust takes from both strands alike, beginning at the far end" {
  var yard = yard_with(List.filled(4, Kind.sock), gusts: [Gust { arrives: 10, top: :gale }])
  for id, distance in [380, 100, 100, 800] {
    yard.hang(id, :top)
    yard.reel(:top, distance)
  }

  expect positions(yard) == [480, 100, 0, 860]
  pass(edit yard, 100)
  for id, tick in [10, 48, 58, 48] {
    expect yard.garments[id].place is :flown(_, flew_at) and flew_at == tick
  }
}

test "a garment is handed over on its tick" {
  var yard = Yard(1)
  yard.add(:shirt, :rao, 10)
  pass(edit yard, 9)
  expect yard.garments[0].place == :indoors(10)
  yard.advance()
  expect yard.garments[0].place == :basket
}

test "a garment dries on the line, and not indoors or in its basket" {
  var yard = yard_with([:shirt, :shirt, :shirt])
  yard.add(:shirt, :rao, 150)
  yard.hang(0, :top)
  yard.hang(1, :middle)
  pass(edit yard, 100)
  yard.take_in(1)
  pass(edit yard, 100)
  expect yard.garments.map(it => it.water) == [600, 700, 800, 800]
}

fn loads(yard: Yard) -> List<Int> { Line.all.map(line => yard.load(line)) }

test "a line's load counts both its strands, and no pins" {
  var yard = yard_with([:towel, :shirt, :sock, :sheet])
  yard.hang(0, :top)
  yard.reel(:top, 500)
  yard.hang(1, :top)
  yard.add_pin(1)
  yard.hang(2, :bottom)
  expect loads(yard) == [6, 0, 1]
}

test "a load falls as soon as a garment is taken in, blows away or stops dripping" {
  var yard = yard_with([:sheet, :sheet, :sheet], gusts: [Gust { arrives: 500, middle: :gust }])
  for id, line in Line.all { yard.hang(id, line) }
  yard.take_in(0)
  expect loads(yard) == [0, 5, 5]
  pass(edit yard, 399)
  expect loads(yard) == [0, 5, 5]
  yard.advance()
  expect loads(yard) == [0, 3, 5]
  pass(edit yard, 142)
  expect loads(yard) == [0, 3, 5]
  yard.advance()
  expect loads(yard) == [0, 0, 5]
}
