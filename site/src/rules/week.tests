import ./day { Day }
import ./drying
import ./garment { Garment }
import ./rope { Line }
import ./score { Score }

fn ids_where(today: Day, wanted: fn(Garment) -> Bool) -> List<Int> {
  List.filled_by(today.yard.garments.size, id => id).filter(id => wanted(today.yard.garments[id]))
}

fn has_pin_to_spare(today: Day, item: Garment) -> Bool {
  hanging = item.hanging() else return false
  hanging.pins > wind.pins_needed(item.kind, today.yard.forecast(hanging.line))
}

// Fetching a garment takes one move, and touching it takes another.
fn work_on(edit today: Day, ids: [Int], touch: day.Touch) {
  if today.at_hand() is some(id) and ids.has(id) {
    today.touch(touch)
  } else {
    today.choose(ids[0])
  }
}

fn secure(edit today: Day, at_risk: [Int]) {
  lenders = ids_where(today, it => has_pin_to_spare(today, it))
  if today.yard.spare_pins > 0 {
    work_on(edit today, at_risk, :add_pin)
  } else if lenders.is_empty() {
    work_on(edit today, at_risk, :take_in)
  } else {
    work_on(edit today, lenders, :remove_pin)
  }
}

// Hangs a garment on the emptiest line where there are pins enough for it, if there's such a line.
fn try_to_hang(edit today: Day, id: Int) -> Bool {
  yard = copy today.yard
  safe = Line.all.filter(line => {
    wind.pins_needed(yard.garments[id].kind, yard.forecast(line)) <= yard.spare_pins
  })

  best =
    safe.min_by(line => yard.garments.count(it => it.hanging()?.line == line)) else return false
  today.go_to(best)
  today.choose(id)
  true
}

fn drying_rate(garments: [Garment], tick: Int) -> Int {
  falling = drying.drips(garments)
  garments
    .filter_map(it => drying.exposure(it.kind, try it.hanging(), falling, tick))
    .sum(it => it.drying)
}

fn chase_the_sun(edit today: Day) {
  pulls = Line.all.flat_map(line => List.filled_by(16, step => (line, step * 60)))
  (line, distance) = pulls.max_by(((pulled, by_how_much)) => {
    drying_rate(today.yard.garments.map(it => it.reeled(pulled, by_how_much)), today.yard.tick)
  }) else return

  today.go_to(line)
  today.pull(distance)
}

fn make_move(edit today: Day, minds_wind: Bool) {
  at_risk = ids_where(today, it => today.yard.missing_pins(it) > 0)
  if minds_wind and not at_risk.is_empty() { return secure(edit today, at_risk) }

  dry = ids_where(today, it => it.is_dry() and it.place is :hung(_))
  if dry.first() is some(id) { return today.choose(id) }

  is_gust_close = today.yard.gust() is some(gust) and gust.arrives - today.yard.tick < 20
  for id in ids_where(today, it => it.place == :basket) {
    if not is_gust_close and try_to_hang(edit today, id) { return }
  }

  chase_the_sun(edit today)
}

// This player makes one move every second and a half, as a practiced person could.
fn play(weekday: Weekday, minds_wind: Bool, ticks_a_move: Int = 15) -> Day {
  var today = Day(weekday.plan())
  while not today.is_over() {
    make_move(edit today, minds_wind)
    today.finish_errand()
    for _ in 0..ticks_a_move { today.advance() }
  }

  today
}

test "a careful player can earn three stars on every day" {
  for weekday in Weekday.all { expect Score.of(play(weekday, true)).stars() == 3 }
}

test "a player who never moves a pin loses laundry on every day" {
  for weekday in Weekday.all { expect Score.of(play(weekday, false)).lost_garments > 0 }
}

test "each basket's own garments are just those that its plan lists" {
  for weekday in Weekday.all {
    today = Day(weekday.plan())
    for listed in today.baskets {
      expect listed.garments(today.yard).map(it => it.kind) == listed.kinds
      expect listed.kinds.size > 0 and listed.arrives < listed.wanted_by < sun.sunset
    }
  }
}

test "no gust hides the warning of the next" {
  for weekday in Weekday.all {
    gusts = weekday.plan().gusts
    for gust in gusts {
      expect wind.in_sight(gusts, gust.arrives - wind.warning) == gust
      expect gust.arrives >= wind.warning
    }
  }
}

// Mrs. Okafor's shirt needs two pins on the top line in Monday's first gust.
fn shirt_hung_at(tick: Int) -> Day {
  var today = Day(monday)
  for _ in 0..tick { today.advance() }
  today.choose(0)
  today.finish_errand()
  today
}

// This counts the tick on which it flies too.
fn ticks_with_a_tag(edit today: Day) -> Int {
  var tagged = 0
  while today.yard.tick < at(12, 0) {
    if today.yard.missing_pins(today.yard.garments[0]) > 0 { tagged += 1 }
    today.advance()
  }

  tagged
}

test "a shirt that's left out gets the whole warning, even where the wind comes first" {
  var today = shirt_hung_at(at(8, 0))
  today.pull(420)
  tagged = ticks_with_a_tag(edit today)
  expect tagged == 160 + 1 and today.yard.garments[0].is_lost()
}

test "a shirt that's hung in a gust never has a tag, and stays on" {
  var today = shirt_hung_at(at(11, 30))
  tagged = ticks_with_a_tag(edit today)
  expect tagged == 0 and not today.yard.garments[0].is_lost() and today.yard.spare_pins == 6
}

test "a shirt that's pulled through a gust within one tick escapes it, and keeps its tag" {
  var today = shirt_hung_at(at(11, 0))
  while today.yard.tick < at(11, 28) { today.advance() }
  today.pull(260)
  tagged = ticks_with_a_tag(edit today)
  expect tagged == 30 and not today.yard.garments[0].is_lost()
}
