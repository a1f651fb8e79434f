import ./day { Day }
import ./drying
import ./garment { Garment }
import ./rope { Line }
import ./score { Score }
import ./washing { pass }

// The player acts once every second and a half, as a practiced person could.
const ticks_an_action = 15

fn ids_where(today: Day, wanted: fn(Garment) -> Bool) -> List<Int> {
  List.filled_by(today.yard.garments.size, id => id).filter(id => wanted(today.yard.garments[id]))
}

fn has_pin_to_spare(today: Day, item: Garment) -> Bool {
  hanging = item.hanging() else return false
  hanging.pins > wind.pins_needed(item.kind, today.yard.forecast(hanging.line))
}

// Fetching a garment takes one action, and touching it takes another.
fn work_on(edit today: Day, ids: [Int], touch: day.Touch) {
  if today.at_hand() is some(id) and ids.has(id) {
    today.touch(touch)
  } else {
    today.choose(ids[0])
  }
}

fn secure(edit today: Day, at_risk: [Int]) {
  lenders = ids_where(today, it => has_pin_to_spare(today, it))
  if today.yard.spare_pins > 0 {
    work_on(edit today, at_risk, :add_pin)
  } else if lenders.is_empty() {
    work_on(edit today, at_risk, :take_in)
  } else {
    work_on(edit today, lenders, :remove_pin)
  }
}

// Whether the bag has the pins for the forecast wind, and there's time to put them on.
fn can_pin(today: Day, item: Garment, line: Line) -> Bool {
  gust = today.yard.gust() else return true
  needed = wind.pins_needed(item.kind, gust.force_on(line))
  needed <= today.yard.spare_pins
    and not (0 < gust.arrives - today.yard.tick < (needed - 1) * ticks_an_action)
}

// Hangs a garment on the emptiest line that has the strength and the pins for it, if there's one.
fn try_to_hang(edit today: Day, id: Int, lines: [Line]) -> Bool {
  item = copy today.yard.garments[id]
  safe = lines.filter(line => today.yard.can_bear(item, line) and can_pin(today, item, line))
  best = safe.min_by(line => today.yard.load(line)) else return false
  today.go_to(best)
  today.choose(id)
  true
}

// The wetter a garment is, and the sooner it's wanted, the more it needs the sun.
fn urgency(today: Day, item: Garment) -> Int {
  listed = today.baskets.first_where(it => it.owner == item.owner) else panic("it has no basket")
  100 * (item.water + 400) / max(listed.wanted_by - today.yard.tick, 100)
}

// How well the wash would dry where it hangs, now and a few actions later.
fn drying_merit(today: Day, garments: [Garment]) -> Int {
  falling = drying.drips(garments)
  garments.sum(item => {
    hanging = item.hanging() else return 0
    urgency(today, item) * [0, 60].sum(ahead => {
      drying.exposure(item.kind, hanging, falling, today.yard.tick + ahead).drying
    })
  })
}

fn chase_the_sun(edit today: Day, lines: [Line]) {
  out = today.yard.garments.filter(it => it.place is :hung(_))
  pulls = lines.flat_map(line => List.filled_by(32, step => (line, step * 30)))
  (line, distance) = pulls.max_by(((pulled, by_how_much)) => {
    drying_merit(today, out.map(it => it.reeled(pulled, by_how_much)))
  }) else return

  today.go_to(line)
  today.pull(distance)
}

fn act(edit today: Day, lines: [Line], minds_wind: Bool) {
  at_risk = ids_where(today, it => minds_wind and today.yard.missing_pins(it) > 0)
  dry = ids_where(today, it => it.is_dry() and it.place is :hung(_))

  // Taking in what's dry is one action, where pinning it would be two or more.
  if dry.first_where(id => at_risk.has(id)) is some(id) { return today.choose(id) }
  if not at_risk.is_empty() { return secure(edit today, at_risk) }
  if dry.first() is some(id) { return today.choose(id) }

  for id in ids_where(today, it => it.place == :basket) {
    if try_to_hang(edit today, id, lines) { return }
  }

  chase_the_sun(edit today, lines)
}

fn play(weekday: Weekday, lines: [Line] = Line.all, minds_wind: Bool = true) -> Score {
  var today = Day(weekday.plan())
  while not today.is_over() {
    act(edit today, lines, minds_wind)
    today.finish_errand()
    pass(edit today, ticks_an_action)
  }

  Score.of(today)
}

test "a careful player can earn three stars on every day" {
  for weekday in Weekday.all { expect play(weekday).stars() == 3 }
}

test "kept to any one line, the same player misses three stars on Tuesday, Wednesday and Friday" {
  weekday = each(Weekday.tuesday, Weekday.wednesday, Weekday.friday)
  for line in Line.all { expect play(weekday, lines: [line]).stars() < 3 }
}

test "kept to any two lines, the same player misses three stars on Saturday" {
  for unused in Line.all {
    expect play(:saturday, lines: Line.all.filter(line => line != unused)).stars() < 3
  }
}

test "Saturday has six baskets, and most of its wash is sheets and towels" {
  kinds = saturday.baskets.flat_map(it => it.kinds)
  expect saturday.baskets.size == 6 and 2 * kinds.count(it => it is :sheet | :towel) > kinds.size
}

test "a player who never adds or removes a pin loses laundry on every day" {
  for weekday in Weekday.all { expect play(weekday, minds_wind: false).lost_garments > 0 }
}

test "each basket's own garments are just those that its plan lists" {
  for weekday in Weekday.all {
    today = Day(weekday.plan())
    for listed in today.baskets {
      expect listed.garments(today.yard).map(it => it.kind) == listed.kinds
      expect listed.kinds.size > 0 and listed.arrives < listed.wanted_by < sun.sunset
    }
  }
}

test "no gust hides the warning of the next" {
  for weekday in Weekday.all {
    gusts = weekday.plan().gusts
    for gust in gusts {
      expect wind.in_sight(gusts, gust.arrives - wind.warning) == gust
      expect gust.arrives >= wind.warning
    }
  }
}

// Mrs. Okafor's shirt needs two pins on the top line in Monday's first gust.
fn shirt_hung_at(tick: Int) -> Day {
  var today = Day(monday)
  pass(edit today, tick)
  today.choose(0)
  today.finish_errand()
  today
}

// This counts the tick on which it flies too.
fn ticks_with_a_tag(edit today: Day) -> Int {
  var tagged = 0
  while today.yard.tick < at(12, 0) {
    if today.yard.missing_pins(today.yard.garments[0]) > 0 { tagged += 1 }
    today.advance()
  }

  tagged
}

test "a shirt that's left out gets the whole warning, even where the wind comes first" {
  var today = shirt_hung_at(at(8, 0))
  today.pull(420)
  tagged = ticks_with_a_tag(edit today)
  expect tagged == 160 + 1 and today.yard.garments[0].is_lost()
}

test "a shirt that's hung in a gust never has a tag, and stays on" {
  var today = shirt_hung_at(at(11, 30))
  tagged = ticks_with_a_tag(edit today)
  expect tagged == 0 and not today.yard.garments[0].is_lost() and today.yard.spare_pins == 6
}

test "a shirt that's pulled through a gust within one tick escapes it, and keeps its tag" {
  var today = shirt_hung_at(at(11, 0))
  while today.yard.tick < at(11, 28) { today.advance() }
  today.pull(260)
  tagged = ticks_with_a_tag(edit today)
  expect tagged == 30 and not today.yard.garments[0].is_lost()
}
