import ./washing { day_with, pass }
import ./wind { Gust }

test "the last pin isn't counted on twice while a sock is on its way out" {
  var today = day_with([:sock, :sock, :sock], pins: 2, gusts: [Gust { arrives: 0, top: :breeze }])
  today.choose(0)
  expect Advice.of(today) == :hang
  today.choose(1)
  expect today.yard.spare_pins == 1 and Advice.of(today) == :hold_off
}

// Two shirts are each a pin short. Thirty ticks into the gust, it reaches from 180 to 380.
fn shirts_in_a_gust(pins: Size, arrives: Int = 10) -> Day {
  gust = Gust { arrives, top: :gust, middle: :gust }
  var today = day_with([:shirt, :shirt], pins: pins, gusts: [gust])
  for id, line in [Line.middle, Line.top] {
    today.go_to(line)
    today.choose(id)
  }

  today.finish_errand()
  pass(edit today, arrives + 30)
  today
}

test "the hint tells a shirt that the gust has passed from one that it hasn't, on either strand" {
  (pins, for_both, for_one) =
    each((3, Advice.fetch, Advice.fetch_ahead), (2, Advice.borrow, Advice.borrow_ahead))
  outward = each(1, -1)
  var today = shirts_in_a_gust(pins)
  today.pull(outward * 380 - at_window)
  expect Advice.of(today) == for_both
  today.pull(outward)
  expect Advice.of(today) == for_one
  today.go_to(:middle)
  expect Advice.of(today) == if pins == 3 { Advice.pin } else { for_one }
  today.pull(400)
  expect Advice.of(today) == :leave_be
}

test "a dry shirt that's flicked through a gust isn't sent for until the gust has gone" {
  var today = shirts_in_a_gust(3, arrives: 800)
  for line in [Line.top, Line.middle] {
    today.go_to(line)
    today.pull(400)
  }

  for _ in 30..=68 {
    expect Advice.of(today) == :leave_be and today.yard.garments.all(it => it.is_dry())
    today.advance()
  }

  expect Advice.of(today) == :take_in
}

test "a sheet that the line can't bear doesn't make it too windy for a sock" {
  var today = day_with([:sheet, :sheet, :sock], pins: 3, gusts: [Gust { arrives: 0, top: :gust }])
  today.choose(0)
  expect Advice.of(today) == :hang
  today.choose(2)
  expect Advice.of(today) == :change_line
}

test "when no line can bear what's waiting, the hint goes on to the sun and the drying" {
  var today = day_with(List.filled(4, Kind.sheet), pins: 3)
  for id, line in Line.all {
    today.go_to(line)
    today.choose(id)
    today.pull(150 * id)
  }

  expect Advice.of(today) == :find_sun
  for (line, distance) in [(Line.top, 190), (Line.middle, 170), (Line.bottom, 100)] {
    today.go_to(line)
    today.pull(distance)
  }

  expect Advice.of(today) == :watch
}
