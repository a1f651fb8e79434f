// The courtyard's laundry, and everything that can happen to it. A garment's id is its index.
import ./drying { Drip }
import ./garment { Garment, Hanging, Kind, Place, most_pins }
import ./neighbor { Neighbor }
import ./rope { Line, Position }
import ./wind { Force, Gust, Gusts }

// This is the position in front of your window, and how far to either side of it you can reach.
pub const at_window: Position = 60
pub const reach = 45

// The weight that a line bears. Only the morning's picture has stronger lines than a washday's.
pub const washday_strength = 7
pub type Strength = Int where it >= washday_strength

pub type Yard {
  pub readonly garments: List<Garment>,
  pub readonly pin_count: Size,
  pub readonly spare_pins: Int,
  pub readonly gusts: Gusts,
  pub readonly strength: Strength,
  pub readonly tick: Int = 0,
}
  // No line carries more than it can bear.
  claim every line: Line { @garments.sum(it => it.weight_on(line)) <= @strength }
  // Every pin is in the bag or on a garment, and the bag is never overdrawn.
  claim @spare_pins >= 0 and @spare_pins + @garments.sum(it => it.pins()) == @pin_count
  // No two garments share a stretch of rope, so there's no doubt about their order.
  claim every i, a in @garments {
    every j, b in @garments { i == j or not a.overlaps(b) }
  }
  // What's folded is dry, and what's waiting to be hung is not.
  claim every item in @garments {
    match item.place {
      :folded(_) => item.is_dry()
      :indoors(_) | :basket => not item.is_dry()
      else => true
    }
  }

pub fn Yard.new(pin_count: Size, gusts: Gusts = [], strength: Strength = washday_strength) -> Yard {
  Yard { garments: [], pin_count, spare_pins: pin_count, gusts, strength }
}

// Adds a soaking garment, which its owner will hand over at the tick `arrives`.
pub fn Yard.add(edit self, kind: Kind, owner: Neighbor, arrives: Int) {
  spec first_place = if arrives > old @tick { Place.indoors(arrives) } else { Place.basket }
  claim @garments
    == old @garments + [Garment { kind, owner, water: kind.soaked, place: first_place }]
  claim identical(self, Yard { ..old self, garments: @garments })

  place: Place = if arrives <= @tick { :basket } else { :indoors(arrives) }
  @garments.push(Garment { kind, owner, water: kind.soaked, place })
}

// Pulls a line round its pulleys. A positive distance sends the front strand away from you.
pub fn Yard.reel(edit self, line: Line, distance: Int) {
  claim @garments == (old @garments).map(it => it.reeled(line, distance))
  claim every other: Line { @load(other) == (old self).load(other) }
  claim identical(self, Yard { ..old self, garments: @garments })

  @garments = @garments.map(it => it.reeled(line, distance))
}

pub fn Yard.load(self, line: Line) -> Int {
  claim result == 0 or @garments.any(it => it.place is :hung(_))

  @garments.sum(it => it.weight_on(line))
}

// Whether a line could take a garment on top of its load.
pub fn Yard.can_bear(self, item: Garment, line: Line) -> Bool {
  @load(line) + item.weight() <= @strength
}

pub fn Yard.has_room(self, kind: Kind, line: Line, position: Position) -> Bool {
  not @garments.any(it => it.blocks(kind, line, position))
}

// The fewest pins that your hands will leave on a garment.
pub fn Yard.least_pins(self, kind: Kind, line: Line) -> Int {
  // It's just enough for a gust that's on the lines, and so it's none at any other time.
  claim 0 <= result <= most_pins and would_hold(self, kind, line, result)
  claim result == 0 or not would_hold(self, kind, line, result - 1)

  gust = @gust() else return 0
  if @tick < gust.arrives { 0 } else { wind.pins_needed(kind, gust.force_on(line)) }
}

// Hangs a garment from its basket at a line's window, with the pins that a gust on the lines calls
// for, or else with one if there's one to spare. It does nothing without the room or the pins,
// or if the line can't bear it.
pub fn Yard.hang(edit self, id: Int, line: Line) {
  spec was = old @garments[id]
  spec needed = (old self).least_pins(was.kind, line)
  spec can_hang = was.place == :basket
    and (old self).has_room(was.kind, line, at_window)
    and (old self).load(line) + was.weight() <= old @strength
    and needed <= old @spare_pins
  spec first_pins = if needed > 0 { needed } else if old @spare_pins > 0 { 1 } else { 0 }
  claim changes_only(old self, self, id)
  claim if can_hang {
    @garments[id].place is :hung(now)
      and (now.line, now.position, now.pins) == (line, at_window, first_pins)
  } else {
    identical(self, old self)
  }

  kind = @garments[id].kind
  if @garments[id].place != :basket or not @can_bear(@garments[id], line) { return }
  if not @has_room(kind, line, at_window) or @least_pins(kind, line) > @spare_pins { return }
  pins = max(@least_pins(kind, line), min(@spare_pins, 1))
  @garments[id].place = :hung(Hanging { line, position: at_window, pins })
  @spare_pins -= pins
}

// How a garment hangs, if it's near enough to its line's window for you to touch it.
pub fn Yard.within_reach(self, id: Int) -> Hanging? {
  hanging = try @garments[id].hanging()
  if (hanging.position - at_window).abs() <= reach { hanging } else { none }
}

pub fn Yard.add_pin(edit self, id: Int) {
  claim changes_only(old self, self, id)
  claim if (old self).within_reach(id) is some(was)
      and was.pins < most_pins
      and old @spare_pins > 0 {
    @garments[id].place is :hung(now) and now.pins == was.pins + 1
  } else {
    @garments[id] == old @garments[id]
  }

  hanging = @within_reach(id) else return
  if @spare_pins == 0 or hanging.pins == most_pins { return }
  @garments[id].place = :hung(Hanging { ..hanging, pins: hanging.pins + 1 })
  @spare_pins -= 1
}

// Without its last pin a garment stays draped over the line, until there's any wind at all. One
// that's needed for a gust on the lines won't come off.
pub fn Yard.remove_pin(edit self, id: Int) {
  claim changes_only(old self, self, id)
  claim if (old self).within_reach(id) is some(was)
      and was.pins > 0
      and would_hold(old self, @garments[id].kind, was.line, was.pins - 1) {
    @garments[id].place is :hung(now) and now.pins == was.pins - 1
  } else {
    identical(self, old self)
  }

  hanging = @within_reach(id) else return
  if hanging.pins <= @least_pins(@garments[id].kind, hanging.line) { return }
  @garments[id].place = :hung(Hanging { ..hanging, pins: hanging.pins - 1 })
  @spare_pins += 1
}

// A dry garment is folded for good. A damp one goes back to its basket, to be hung again.
pub fn Yard.take_in(edit self, id: Int) {
  claim changes_only(old self, self, id)
  claim if (old self).within_reach(id) is not none {
    @garments[id].place == if @garments[id].is_dry() { Place.folded(@tick) } else { Place.basket }
  } else {
    @garments[id] == old @garments[id]
  }

  hanging = @within_reach(id) else return
  @garments[id].place = if @garments[id].is_dry() { :folded(@tick) } else { :basket }
  @spare_pins += hanging.pins
}

// Takes a garment that's within reach to another line's window, with the pins that it has. It does
// nothing without the room, if that line can't bear it, or if a gust there calls for more pins.
pub fn Yard.move(edit self, id: Int, line: Line) {
  spec was = old @garments[id]
  claim identical(self, Yard { ..old self, garments: @garments })
  claim leaves_none_short(old self, self)
  claim if (old self).within_reach(id) is some(from)
      and from.line != line
      and (old self).has_room(was.kind, line, at_window)
      and (old self).load(line) + was.weight() <= old @strength
      and would_hold(old self, was.kind, line, from.pins) {
    @garments.size == old @garments.size and every i, item in old @garments {
      arrived = Place.hung(Hanging { line, position: at_window, pins: from.pins })
      @garments[i] == if i == id { Garment { ..item, place: arrived } } else { item }
    }
  } else {
    identical(self, old self)
  }

  hanging = @within_reach(id) else return
  kind = @garments[id].kind
  if hanging.line == line or not @can_bear(@garments[id], line) { return }
  if not @has_room(kind, line, at_window) or hanging.pins < @least_pins(kind, line) { return }
  @garments[id].place = :hung(Hanging { ..hanging, line, position: at_window })
}

pub fn Yard.gust(self) -> Gust? { wind.in_sight(@gusts, @tick) }

// The force that the gust in sight brings to a line.
pub fn Yard.forecast(self, line: Line) -> Force {
  // There are no false alarms: any wind that's forecast is on its way, or hasn't yet passed you.
  claim result == :calm or any gust in @gusts {
    result == gust.force_on(line)
      and @tick >= gust.arrives - wind.warning
      and (@tick - gust.arrives) * wind.speed <= rope.span + wind.length
  }

  @gust()?.force_on(line) else :calm
}

// How many more pins a garment needs, to stay where it hangs through the gust in sight.
pub fn Yard.missing_pins(self, item: Garment) -> Int {
  // A tag asks for enough pins, and never for one that could be spared.
  claim if item.place is :hung(hanging) {
    pull = wind.pull(item.kind, @forecast(hanging.line))
    grip = (hanging.pins + result) * wind.grip_per_pin
    result >= 0 and grip >= pull and (result == 0 or grip - wind.grip_per_pin < pull)
  } else {
    result == 0
  }

  hanging = item.hanging() else return 0
  max(wind.pins_needed(item.kind, @forecast(hanging.line)) - hanging.pins, 0)
}

pub fn Yard.wind_on(self, hanging: Hanging) -> Force {
  // Every gust is felt in full wherever it's blowing, and there's no wind anywhere else.
  claim every gust in @gusts {
    if wind.blows_on(gust, hanging.position, @tick) { result == gust.force_on(hanging.line) }
  }

  claim result == :calm or any gust in @gusts { wind.blows_on(gust, hanging.position, @tick) }

  gust = @gust() else return :calm
  gust.force_at(hanging.line, rope.across(hanging.position), @tick)
}

// Lets one tick go by.
pub fn Yard.advance(edit self) {
  claim @tick == old @tick + 1 and @garments.size == old @garments.size
  claim identical(self, Yard { ..old self, garments: @garments, tick: @tick })

  // A hanging garment tears loose just when the pull exceeds the grip, and otherwise stays put.
  claim every id, was in old @garments {
    if was.place is :hung(hanging) {
      is_torn = wind.pull(was.kind, (old self).wind_on(hanging)) > wind.grip(hanging.pins)
      @garments[id].place == if is_torn { Place.flown(hanging, old @tick) } else { was.place }
    }
  }

  // Whatever is lost was short of pins by the forecast. `warning_comes_early` says for how long.
  claim every id, was in old @garments {
    if @garments[id].is_lost() and not was.is_lost() { (old self).missing_pins(was) > 0 }
  }

  claim every id, was in old @garments {
    @garments[id].owner == was.owner and @garments[id].kind == was.kind
  }

  // Off the lines, all that time does is to hand a garment over when its tick comes.
  claim every id, was in old @garments {
    match was.place {
      :hung(_) => true
      :indoors(until) if until <= @tick => @garments[id] == Garment { ..was, place: :basket }
      else => @garments[id] == was
    }
  }

  // What stays on a line dries by the sun, the drips and the wind where it hangs. Nothing else
  // does.
  claim every id, was in old @garments {
    @garments[id].water
      == if @garments[id].place is :hung(hanging) {
        exposed = drying.exposure(was.kind, hanging, drying.drips(old @garments), old @tick)
        drying.water_after(was, exposed, (old self).wind_on(hanging))
      } else {
        was.water
      }
  }

  // Time makes nothing heavier, even under a drip, so no line's load grows by itself.
  claim every id, was in old @garments { @garments[id].weight() <= was.weight() }
  claim every line: Line { @load(line) <= (old self).load(line) }

  falling = drying.drips(@garments)
  @garments = @garments.map(it => @after_tick(it, falling))
  @tick += 1
}

fn Yard.after_tick(self, item: Garment, falling: [Drip]) -> Garment {
  if item.place is :indoors(until) and until <= @tick + 1 {
    return Garment { ..item, place: :basket }
  }

  hanging = item.hanging() else return item
  force = @wind_on(hanging)
  if wind.pull(item.kind, force) > wind.grip(hanging.pins) {
    return Garment { ..item, place: :flown(hanging, @tick) }
  }

  exposed = drying.exposure(item.kind, hanging, falling, @tick)
  Garment { ..item, water: drying.water_after(item, exposed, force) }
}

// If the wind tears a garment loose, then at any time in the 160 ticks before, it had a red tag if
// it hung anywhere on that line with no more pins. One that's hung, moved or unpinned late gets
// less notice.
pub proof fn warning_comes_early(earlier: Yard, was: Garment, later: Yard, torn: Hanging) {
  require earlier.gusts == later.gusts and later.tick - 160 <= earlier.tick <= later.tick
  require wind.pull(was.kind, later.wind_on(torn)) > wind.grip(torn.pins)
  require was.place is :hung(hanging) and hanging.line == torn.line and hanging.pins <= torn.pins
  claim earlier.missing_pins(was) > 0
}

// Whether so many pins hold a garment anywhere on a line, in any gust that's on the lines.
pub spec fn would_hold(laundry: Yard, kind: Kind, line: Line, pins: Int) -> Bool {
  every gust in laundry.gusts {
    if wind.is_on_the_lines(gust, laundry.tick) {
      wind.pull(kind, gust.force_on(line)) <= pins * wind.grip_per_pin
    }
  }
}

// Whatever has just come to a line, or has just lost a pin, holds in any gust that's on the lines.
pub spec fn leaves_none_short(before: Yard, after: Yard) -> Bool {
  every id, item in after.garments {
    if item.place is :hung(now) {
      (before.garments[id].place is :hung(was) and was.line == now.line and was.pins <= now.pins)
        or would_hold(before, item.kind, now.line, now.pins)
    }
  }
}

// Your hands change one garment's place and no more. They never make it fly, bring it back once it
// has flown, or slide it along its line, and they leave the clock and the weather alone.
spec fn changes_only(before: Yard, after: Yard, id: Int) -> Bool {
  identical(after, Yard { ..before, garments: after.garments, spare_pins: after.spare_pins })
    and after.garments.size == before.garments.size
    and leaves_none_short(before, after)
    and every i, was in before.garments {
      now = after.garments[i]
      now == Garment { ..was, place: if i == id { now.place } else { was.place } }
        and now.is_lost() == was.is_lost()
        and not has_slid(was, now)
    }
}

spec fn has_slid(before: Garment, after: Garment) -> Bool {
  (:hung(was), :hung(now)) = (before.place, after.place) else return false
  now.line != was.line or now.position != was.position
}
