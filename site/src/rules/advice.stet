// The most useful thing that could be done next.
import ./day { Day }
import ./drying { Exposure }
import ./garment { Garment, Kind }
import ./rope { Line }
import ./wind
import ./yard { Yard, at_window }

pub table Advice | words: Str {
  pin            | "It’s at your window now. Press “+ Pin” until its red tag goes."
  fetch          | "Wind is coming! Click a garment that has a red tag, to reel it in for more pins."
  borrow         | "No pins left! Free one from another garment, or take the tagged ones in."
  fetch_ahead    | "Wind is coming! Click a garment that has a red tag, unless the wind has passed it."
  borrow_ahead   | "No pins left! Free one, or take in the tagged ones that the wind hasn’t passed."
  leave_be       | "That was close! Leave that line as it is until the gust has gone."
  take_in        | "A green check means dry. Click the garment to take it in and free its pins."
  hang           | "Click a wet garment in a basket, and it’s hung on the red line."
  hold_off       | "The red line is too windy for some of the wash. Try another, or wait."
  change_line    | "The red line can’t bear anything that’s waiting. Try another line."
  dodge          | "Something is being dripped on. Drag its line, or the one above it."
  find_sun       | "Drag a line sideways to carry its laundry into the sun."
  watch          | "It’s drying. The sun is creeping toward you, so keep up with it."
  rest           | "There’s nothing to hang. Enjoy the quiet."
}

pub fn Advice.is_urgent(self) -> Bool {
  self is :pin | :fetch | :borrow | :fetch_ahead | :borrow_ahead
}

pub fn Advice.of(today: Day) -> Advice {
  spec found = today.after_errand()
  spec waiting = found.yard.garments.filter(it => it.place == :basket)
  spec bearable = waiting.filter(it => found.yard.can_bear(it, found.line))

  // You're told to hang only if the line can bear something, and you could keep whichever of those
  // garments you chose.
  claim result != :hang
    or (bearable.size > 0
      and every item in bearable { could_be_kept(found.yard, item.kind, found.line) })

  // The line is called too windy only if the bag has too few pins for something that it can bear.
  claim result != :hold_off or any item in bearable {
    wind.pull(item.kind, found.yard.forecast(found.line))
      > found.yard.spare_pins * wind.grip_per_pin
  }

  // You're sent to another line only if this one can bear nothing, and that one can. You're left to
  // the sun only if no line can, and never told that there's nothing to hang while something waits.
  spec has_a_place = any item in waiting {
    any line: Line { found.yard.can_bear(item, line) }
  }

  claim result != :change_line or (bearable.size == 0 and has_a_place)
  claim if result is :find_sun | :watch { not has_a_place }
  claim result != :rest or waiting.size == 0

  // You're hurried just when the wind could still take something. And while a tagged garment is
  // behind a gust, you're told nothing that would have you fetch it.
  spec tagged = found.yard.garments.filter(it => found.yard.missing_pins(it) > 0)
  claim result.is_urgent() == any item in tagged { not is_behind_a_gust(found.yard, item) }
  claim if any item in tagged { is_behind_a_gust(found.yard, item) } {
    result is :pin | :fetch_ahead | :borrow_ahead | :leave_be
  }

  next_step(today.after_errand())
}

fn next_step(today: Day) -> Advice {
  laundry = today.yard
  if laundry.garments.any(it => laundry.missing_pins(it) > 0) { return about_pins(today) }
  if laundry.garments.any(it => it.place is :hung(_) and it.is_dry()) { return :take_in }

  lines = Line.all.map(line => exposures(laundry, line)).filter(it => not it.is_empty())
  if lines.any(it => it.has(:drip)) { return :dodge }
  if can_take_more(laundry, today.line) { return about_hanging(today) }
  if Line.all.any(line => can_take_more(laundry, line)) { return :change_line }
  if lines.any(it => not it.has(:sun)) { return :find_sun }
  if laundry.garments.any(it => it.place is :hung(_)) { :watch } else { :rest }
}

fn can_take_more(laundry: Yard, line: Line) -> Bool {
  laundry.garments.any(it => it.place == :basket and laundry.can_bear(it, line))
}

// A garment that the gust has passed keeps its tag, but is safe for as long as it's left there.
fn about_pins(today: Day) -> Advice {
  laundry = today.yard
  if not laundry.garments.any(it => is_in_danger(laundry, it)) { return :leave_be }

  has_escapee = laundry.garments.any(it => laundry.missing_pins(it) > 0 and is_passed(laundry, it))
  if laundry.spare_pins == 0 {
    return if has_escapee { :borrow_ahead } else { :borrow }
  }

  if today.at_hand() is some(id) and is_in_danger(laundry, laundry.garments[id]) { return :pin }
  if has_escapee { :fetch_ahead } else { :fetch }
}

fn is_in_danger(laundry: Yard, item: Garment) -> Bool {
  laundry.missing_pins(item) > 0 and not is_passed(laundry, item)
}

fn is_passed(laundry: Yard, item: Garment) -> Bool {
  claim result == is_behind_a_gust(laundry, item)

  (some(gust), some(hanging)) = (laundry.gust(), item.hanging()) else return false
  rope.across(hanging.position) > gust.front(laundry.tick) + wind.length
}

fn about_hanging(today: Day) -> Advice {
  laundry = today.yard
  force = laundry.forecast(today.line)
  would_fly = laundry.garments.any(it => {
    it.place == :basket
      and laundry.can_bear(it, today.line)
      and wind.pins_needed(it.kind, force) > laundry.spare_pins
  })

  if would_fly { :hold_off } else { :hang }
}

fn exposures(laundry: Yard, line: Line) -> List<Exposure> {
  falling = drying.drips(laundry.garments)
  laundry.garments
    .filter(it => it.hanging()?.line == line)
    .filter_map(it => drying.exposure(it.kind, try it.hanging(), falling, laundry.tick))
}

// The bag has enough pins for the forecast, and those that a garment is hung with hold for 40
// ticks, while you add the rest.
spec fn could_be_kept(laundry: Yard, kind: Kind, line: Line) -> Bool {
  first_pins = max(laundry.least_pins(kind, line), min(laundry.spare_pins, 1))
  wind.pull(kind, laundry.forecast(line)) <= laundry.spare_pins * wind.grip_per_pin
    and every gust in laundry.gusts {
      wind.pull(kind, gust.force_on(line)) <= first_pins * wind.grip_per_pin
        or every tick in laundry.tick..=laundry.tick + 40 {
          not wind.blows_on(gust, at_window, tick)
        }
    }
}

// Whether a gust is on the lines, but its tail has passed the spot where a garment hangs.
spec fn is_behind_a_gust(laundry: Yard, item: Garment) -> Bool {
  item.place is :hung(hanging) and any gust in laundry.gusts {
    wind.is_on_the_lines(gust, laundry.tick)
      and max(rope.span - hanging.position, hanging.position - rope.span)
        < (laundry.tick - gust.arrives) * wind.speed - wind.length
  }
}
