import ./refusal { TooHeavy, TooWindy }
import ./washing { day_with, pass, positions }

fn choose_all(edit day: Day) {
  for id in 0..day.yard.garments.size { day.choose(id) }
  day.finish_errand()
}

test "garments that are chosen one after another hang side by side" {
  var day = day_with([:shirt, :sock, :sock])
  choose_all(edit day)
  expect positions(day.yard) == [143, 90, 60] and day.at_hand() == 2
}

// Only the morning's lines are strong enough to run out of room.
test "a full line leaves a garment in its basket" {
  var day = day_with(List.filled(9, Kind.sheet) + [Kind.sock], strength: 100)
  for id in 0..8 { day.choose(id) }
  expect day.choose(8) fails Refusal.no_room(:top, :sheet)
  day.choose(9)
  day.finish_errand()
  expect day.yard.garments[8].place == :basket
  expect day.yard.garments[9].place is :hung(_)
}

test "choosing a damp garment takes you to its line, and reels it in a step at a time" {
  var day = day_with([:shirt, :sock])
  choose_all(edit day)
  day.pull(200)
  day.go_to(:bottom)
  expect day.at_hand() is none
  day.choose(0)
  day.continue_errand(100)
  expect day.line == :top and positions(day.yard) == [213, 160]
  day.continue_errand(200)
  expect positions(day.yard) == [60, 7]
}

fn sock_on_each_line() -> Day {
  var day = day_with([:sock, :sock, :sock])
  for id, line in Line.all {
    day.go_to(line)
    day.choose(id)
  }

  day.finish_errand()
  day
}

test "pulling any line leaves the other two alone" {
  var day = sock_on_each_line()
  pulled = each(Line.top, Line.middle, Line.bottom)
  day.go_to(pulled)
  day.pull(-100)
  expect positions(day.yard) == Line.all.map(line => if line == pulled { 920 } else { 60 })
}

test "an errand stays on its own line when you go and pull another" {
  var day = sock_on_each_line()
  day.pull(300)
  day.choose(2)
  day.go_to(:top)
  day.continue_errand(100)
  expect positions(day.yard) == [60, 60, 260]
  day.pull(10)
  expect positions(day.yard) == [70, 60, 60]
}

test "your hands work at your own window, even while another line is being reeled" {
  var day = sock_on_each_line()
  day.pull(300)
  day.choose(2)
  day.go_to(:middle)
  day.touch(:add_pin)
  day.go_to(:top)
  day.touch(:remove_pin)
  expect day.yard.garments.map(it => it.pins()) == [0, 2, 1]
}

test "of two garments within reach, the nearer is at hand" {
  var day = day_with([:sock, :sock])
  choose_all(edit day)
  day.pull(-14)
  expect positions(day.yard) == [76, 46] and day.at_hand() == 1
  day.pull(-2)
  expect day.at_hand() == 0
}

test "a dry sock that's dripped on while it's being fetched stays on the line" {
  var day = day_with([:sock, :towel])
  day.go_to(:middle)
  day.choose(0)
  day.finish_errand()
  pass(edit day, 456)
  day.go_to(:top)
  day.choose(1)
  day.choose(0)
  expect day.yard.garments[0].is_dry()
  day.advance()
  day.finish_errand()
  expect not day.yard.garments[0].is_dry() and positions(day.yard) == [60, 60]
}

test "a pin that's added in mid-reel goes on the garment that was chosen" {
  var day = day_with([:shirt, :sock])
  choose_all(edit day)
  day.choose(0)
  day.touch(:add_pin)
  expect day.yard.garments.map(it => it.pins()) == [2, 1]
}

test "taking in a dry sock that's already on its way in leaves its neighbor alone" {
  var day = day_with([:sock, :sock])
  choose_all(edit day)
  pass(edit day, 480)
  day.choose(0)
  day.touch(:take_in)
  expect day.yard.garments[0].place == :folded(480) and positions(day.yard) == [30]
}

// A shirt needs two pins in this gust, which is on the lines from tick 10 to tick 78.
const early_gust = wind.Gust { arrives: 10, top: :gust }

test "a shirt gets a second pin from a gust's first tick to its last, and at no other time" {
  var day = day_with([:shirt], pins: 5, gusts: [early_gust])
  (tick, pins) = each((9, 1), (10, 2), (78, 2), (79, 1))
  pass(edit day, tick)
  choose_all(edit day)
  expect day.yard.garments[0].pins() == pins
}

test "a click in a gust doesn't count on the pins that the last click will take" {
  var day = day_with([:shirt, :shirt], pins: 3, gusts: [early_gust])
  pass(edit day, 10)
  day.choose(0)
  expect day.choose(1) fails Refusal.too_few_pins(TooFewPins { kind: :shirt, needed: 2, spare: 1 })
  day.finish_errand()
  expect positions(day.yard) == [60] and day.late_refusals == []
}

test "an order isn't lost when the one that it hurries is refused" {
  var day = day_with([:sock, :shirt, :sock], pins: 2, gusts: [early_gust])
  for id in [0, 1] { day.choose(id) }
  pass(edit day, 10)
  day.choose(2)
  day.finish_errand()
  expect day.yard.garments.map(it => it.pins()) == [1, 0, 1]
  expect day.late_refusals == [TooFewPins { kind: :shirt, needed: 2, spare: 1 }]
}

test "in a gust a pin too many comes off, and asking for another doesn't even hurry the line" {
  var day = day_with([:shirt], pins: 3, gusts: [early_gust])
  pass(edit day, 10)
  day.choose(0)
  for touch in [Touch.add_pin, Touch.remove_pin] { day.touch(touch) }
  day.pull(200)
  day.choose(0)
  day.touch(:remove_pin)
  expect positions(day.yard) == [260] and day.yard.spare_pins == 1
  day.touch(:take_in)
  expect day.yard.spare_pins == 3
}

test "a click counts the weight of the last, and reels nothing if it's refused" {
  var day = day_with([:sock, :sheet, :trousers, :sock, :sock])
  for id in [0, 1] { day.choose(id) }
  expect day.choose(2) fails Refusal.too_heavy(TooHeavy {
    line: :top,
    kind: :trousers,
    weight: 3,
    spare: 1,
  })

  day.finish_errand()
  expect positions(day.yard) == [133, 60] and day.yard.spare_pins == 3
  day.choose(3)
  expect day.choose(4) fails Refusal.too_heavy(TooHeavy { weight: 1, spare: 0, .. })
}

test "a garment that's too heavy and short of pins is refused for its weight" {
  var day = day_with([:sheet, :sheet], pins: 3, gusts: [early_gust])
  pass(edit day, 10)
  day.choose(0)
  expect day.choose(1) fails Refusal.too_heavy(_)
}

test "the next garment is the first that the line can bear, even if it's short of pins" {
  var day = day_with([:sheet, :towel, :shirt, :sock], pins: 3, gusts: [early_gust])
  pass(edit day, 10)
  day.hang_next(:pia)
  expect day.hang_next(:pia) fails Refusal.too_few_pins(TooFewPins { kind: :shirt, .. })
}

test "if the line can bear nothing, the first garment that's waiting is refused" {
  var day = day_with([:sheet, :towel, :shirt, :sock])
  for _ in 0..2 { day.hang_next(none) }
  expect day.hang_next(none) fails Refusal.too_heavy(TooHeavy { kind: :towel, spare: 0, .. })
  day.hang_next(:rao)
  expect positions(day.yard).size == 2
}

fn spots(day: Day) -> List<(Line, Int)> {
  day.yard.garments.filter_map(it => it.hanging()).map(it => (it.line, Int(it.position)))
}

test "a moved garment's new line makes room the shorter way, and its old line stays put" {
  var day = day_with([:sock, :sock, :shirt])
  day.go_to(:middle)
  day.choose(0)
  (pulled, ends_at) = each((10, 113), (-10, 7), (53, 113), (200, 260))
  day.pull(pulled)
  day.go_to(:top)
  for id in [1, 2] { day.choose(id) }
  day.pull(20)
  day.move(:down)
  expect spots(day) == [(:middle, ends_at), (:top, 133), (:middle, 60)] and day.line == :middle
}

test "a garment that's still on its way from its basket is hung, and then moved" {
  var day = day_with([:sock, :shirt])
  for id in [0, 1] { day.choose(id) }
  day.move(:down)
  expect spots(day) == [(:top, 113), (:middle, 60)] and day.yard.spare_pins == 3
}

test "a dry sock that's on its way in is folded, and its neighbor isn't moved in its place" {
  var day = day_with([:sock, :sock])
  choose_all(edit day)
  pass(edit day, 480)
  day.choose(0)
  day.move(:down)
  expect day.yard.garments[0].place == :folded(480)
  expect spots(day) == [(:top, 30)] and day.line == :top
}

test "nothing is moved if a gust keeps the garment in its basket" {
  var day = day_with([:sock, :shirt], pins: 2, gusts: [early_gust])
  for id in [0, 1] { day.choose(id) }
  pass(edit day, 10)
  day.move(:down)
  expect spots(day) == [(:top, 113)] and day.line == :top and day.late_refusals.size == 1
}

test "a move with no line to go to doesn't even hurry the reeling" {
  var day = day_with([:sock])
  day.choose(0)
  day.pull(200)
  day.choose(0)
  before = copy day
  day.move(:up)
  expect day == before
}

test "a move may fill a line but not overload it, counting what's still on its way there" {
  var day = day_with([:sheet, :shirt, :sock])
  day.choose(1)
  day.go_to(:bottom)
  day.choose(2)
  day.go_to(:middle)
  day.choose(0)
  day.go_to(:top)
  day.move(:down)
  expect day.yard.load(:middle) == 7
  day.go_to(:bottom)
  before = copy day
  expect day.move(:up) fails Refusal.too_heavy(TooHeavy { line: :middle, weight: 1, spare: 0, .. })
  expect day == before
}

test "a shirt with one pin isn't moved into a gust, from its first tick to its last" {
  var day = day_with([:shirt], pins: 5, gusts: [early_gust])
  day.go_to(:middle)
  choose_all(edit day)
  tick = each(9, 10, 78, 79)
  pass(edit day, tick)
  if tick is 10 | 78 {
    before = copy day
    expect day.move(:up) fails Refusal.too_windy(TooWindy { line: :top, needed: 2, pins: 1, .. })
    expect day == before
    day.touch(:add_pin)
  }

  day.move(:up)
  expect spots(day) == [(:top, 60)]
}

test "a shirt that's short of pins can be moved out of a gust" {
  var day = day_with([:shirt], pins: 5, gusts: [early_gust])
  choose_all(edit day)
  pass(edit day, 40)
  day.move(:down)
  pass(edit day, 60)
  expect spots(day) == [(:middle, 60)] and day.yard.spare_pins == 4
}

test "a garment isn't moved to a line that has no room for it" {
  var day = day_with(List.filled(9, Kind.sheet), strength: 100)
  for id in 0..8 { day.choose(id) }
  day.go_to(:middle)
  day.choose(8)
  found = day.after_errand()
  expect day.move(:up) fails Refusal.no_room(:top, :sheet)
  expect day == found
}

test "the day ends when the last basket is done" {
  var day = day_with([:sock, :sock])
  choose_all(edit day)
  pass(edit day, 480)
  expect not day.is_over()
  choose_all(edit day)
  expect day.is_over()
}

test "time stops at sunset" {
  var day = day_with([:sock])
  pass(edit day, 1799)
  expect not day.is_over()
  pass(edit day, 5)
  expect day.is_over() and day.yard.tick == 1800
}

type Id = Int where 0 <= it < 6

type Order =
  | choose(Id)
  | go_to(Line)
  | pull(i16)
  | touch(Touch)
  | move(Direction)
  | reel_on(u8)
  | pass(u8)

fn obey(edit day: Day, order: Order) {
  match order {
    :choose(id) => day.choose(id)
    :go_to(line) => day.go_to(line)
    :pull(distance) => day.pull(distance)
    :touch(touch) => day.touch(touch)
    :move(direction) => day.move(direction)
    :reel_on(most) => day.continue_errand(most)
    :pass(ticks) => pass(edit day, ticks)
  }
}

test "whatever was interrupted before, a chosen garment ends up at hand or folded" (
  orders: List<Order>,
  id: Id,
) {
  var day = day_with(Kind.all, strength: 100)
  for order in orders { obey(edit day, order) }
  day.choose(id)
  day.finish_errand()
  item = day.yard.garments[id]
  expect if item.is_dry() { item.place is :folded(_) } else { day.at_hand() == id }
}

// This is README.md's table of weights. It's written out again so that it shares no slip with
// Kind's.
fn plain_weight(item: Garment) -> Int {
  match item.kind {
    :sock => 1
    :shirt | :dress => 2
    :trousers => if item.water > 800 { 3 } else { 2 }
    :towel => if item.water > 800 { 4 } else { 2 }
    :sheet => if item.water > 800 { 5 } else { 3 }
  }
}

fn plain_load(day: Day, line: Line) -> Int {
  day.yard.garments.filter(it => it.hanging()?.line == line).sum(plain_weight)
}

// The garment that an order would put on a line, and which line that is.
fn plain_arrival(day: Day, order: Order) -> (Garment, Line)? {
  garments = day.after_errand().yard.garments
  match order {
    :choose(id) if garments[id].place == :basket => (garments[id], day.line)
    :move(direction) => {
      item = garments[try day.at_hand()]
      below = if direction == :down { 1 } else { -1 }
      (item, try Line.all.get(Int((try item.hanging()).line) + below))
    }
    else => none
  }
}

test "in still air, an order is refused just if it would take a line past 7, and nothing falls" (
  orders: List<Order>,
) {
  var day = day_with(Kind.all)
  for order in orders {
    found = day.after_errand()
    is_too_heavy = plain_arrival(day, order) is some((item, line))
      and plain_load(found, line) + plain_weight(item) > 7
    if is_too_heavy {
      expect obey(edit day, order) fails Refusal.too_heavy(_)
      expect day == found
    } else {
      obey(edit day, order)
    }

    expect Line.all.all(line => day.yard.load(line) == plain_load(day, line) <= 7)
    expect not day.yard.garments.any(it => it.is_lost())
  }
}

// This is the long way, which a move replaces. It can't carry a dry garment, which would be folded.
fn carry_by_hand(edit day: Day, id: Int, line: Line) {
  pins = day.yard.garments[id].pins()
  day.touch(:take_in)
  day.go_to(line)
  day.choose(id)
  day.touch(:remove_pin)
  for _ in 0..pins { day.touch(:add_pin) }
}

fn expect_same_as_by_hand(orders: [Order], id: Id, direction: Direction) {
  var day = day_with(Kind.all, strength: 100)
  for order in orders { obey(edit day, order) }
  day.choose(id)
  var by_hand = day.after_errand()
  (held, arrival) = (day.at_hand(), plain_arrival(day, :move(direction)))
  day.move(direction)
  if (held, arrival) is (some(moved), some((item, line))) {
    if item.is_dry() {
      expect day.yard.garments[moved].hanging()?.line == line
      return
    }

    carry_by_hand(edit by_hand, moved, line)
  }

  expect day.after_errand() == by_hand.after_errand()
}

test "a move comes to the same as taking a garment in, hanging it again and pinning it" (
  orders: List<Order>,
  id: Id,
  direction: Direction,
) {
  expect_same_as_by_hand(orders, id, direction)
}

test "after a click on a folded sock, the shirt at hand is the one that's moved, damp or dry" {
  waiting = List.filled(each(2, 4), Order.pass(255))
  hanging: List<Order> = [:choose(0), :choose(1)]
  folding: List<Order> = [:choose(0), :pull(53)]
  expect_same_as_by_hand(hanging + waiting + folding, 0, :down)
}
