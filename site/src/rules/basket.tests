import ./rope { Line }
import ./washing { pass }
import ./wind { Gust }

const socks = Basket { owner: :pia, arrives: 5, wanted_by: 900, kinds: [:sock, :sock] }

// Nonna Pia's two socks are 0 and 1, and Juno's is 2. Each hangs at a window of its own.
fn three_socks(gusts: [Gust] = []) -> Yard {
  var yard = Yard(3, gusts: gusts)
  for owner in [Neighbor.pia, Neighbor.pia, Neighbor.juno] { yard.add(:sock, owner, 5) }
  expect socks.status(yard) == :expected
  pass(edit yard, 5)
  for id, line in Line.all { yard.hang(id, line) }
  yard
}

test "a basket is complete when the last of its own garments comes in, and another's won't do" {
  var yard = three_socks()
  pass(edit yard, 500)
  yard.take_in(0)
  yard.take_in(2)
  expect socks.status(yard) == :open
  pass(edit yard, 20)
  yard.take_in(1)
  expect socks.status(yard) == :complete(525)
}

test "a basket of damp socks isn't complete" {
  var yard = three_socks()
  pass(edit yard, 455)
  yard.take_in(0)
  yard.advance()
  yard.take_in(1)
  expect socks.garments(yard).map(it => it.is_dry()) == [false, true]
  expect socks.status(yard) == :open
}

test "a basket that has lost a sock stays open until the other is in, and is then short" {
  var yard = three_socks(gusts: [Gust { arrives: 10, top: :gale }])
  pass(edit yard, 500)
  expect socks.status(yard) == :open
  yard.take_in(1)
  expect socks.status(yard) == :short
}

test "an empty basket is refused, and so is a second one for the same neighbor" {
  expect Contents.of([]) is none and Contents.of([:sock]) is not none
  junos = Basket { ..socks, owner: :juno }
  expect Baskets.of([socks, junos]) is not none
  expect Baskets.of([socks, junos, Basket { ..socks, arrives: 600, kinds: [:sheet] }]) is none
}

expect not socks.is_late_at(902) and socks.is_late_at(903)
