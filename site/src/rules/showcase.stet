// The courtyard that's shown before a day begins, with full lines that can be played with.
// They are strong enough for the whole wash.
import ./basket { Basket }
import ./day { Day, Plan }
import ./rope { Line }
import ./sun
import ./week { Weekday }

pub fn full_lines() -> Day {
  baskets =
    Weekday.friday.plan().baskets.map(it => Basket { ..it, arrives: 0, wanted_by: sun.sunset })
  var shown = Day(Plan { pins: 50, baskets, gusts: [], strength: 100 })
  for _ in 0..sun.at(9, 0) { shown.advance() }

  // This stride deals each neighbor's laundry round all three lines.
  for turn in 0..shown.yard.garments.size {
    id = turn * 5 % shown.yard.garments.size
    shown.go_to(Line.all[turn % 3])
    shown.choose(id)
    if shown.yard.garments[id].kind != :sock { shown.touch(:add_pin) }
  }

  // This is only for the look. The middle line was hung last, and its farthest sheet is bunched at
  // the pulley. A nudge inward spreads that out, and still leaves the trousers at hand.
  shown.pull(-8)
  while shown.yard.tick < sun.at(11, 40) { shown.advance() }
  shown
}
