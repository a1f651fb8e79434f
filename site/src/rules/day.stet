// A day's work: which window you're at, and the reeling that it takes to get at a garment.
import ./basket { Basket, Baskets, kinds_of, kinds_are_kept }
import ./garment { Garment, Hanging, Kind }
import ./neighbor { Neighbor }
import ./refusal { Refusal, TooFewPins }
import ./room { is_crowded, reeling_brings_room, way_to_room }
import ./rope { Direction, Line }
import ./sun
import ./wind { Gusts }
import ./yard { Strength, Yard, at_window, washday_strength }

pub data Plan { pins: Size, baskets: Baskets, gusts: Gusts, strength: Strength = washday_strength }

type Purpose = hang | take_in | look

// A line that's being reeled for you, with the distance still to go and what to do on arrival.
type Errand { line: Line, distance: Int, id: Int, purpose: Purpose }

pub type Day {
  pub readonly baskets: Baskets,
  pub readonly yard: Yard,
  pub readonly line: Line = :top,
  // How far each line has been reeled in all, which is what turns its pulleys.
  reeled: [Int; 3] = [0; 3],
  errand: Errand? = none,
  // Each time that a gust came while room was being made for a garment, and kept it in its basket.
  pub readonly late_refusals: List<TooFewPins> = [],
}
  // A neighbor's garments are just those that their basket lists, whatever has become of them.
  claim every basket in @baskets { kinds_of(@yard.garments, basket.owner) == basket.kinds }
  claim every item in @yard.garments {
    any basket in @baskets { basket.owner == item.owner }
  }
  // An errand goes the short way round, so it can always be finished in one pull.
  claim if @errand is some(errand) { -rope.span <= errand.distance <= rope.span }
  // An errand for a garment that's hanging ends with it at the window.
  claim if @errand is some(errand) {
    0 <= errand.id < @yard.garments.size
      and if @yard.garments[errand.id].place is :hung(hanging) {
        hanging.line == errand.line and rope.reeled(hanging.position, errand.distance) == at_window
      }
  }
  // A line that could bear a garment when you clicked it still can when it has made room.
  claim if @errand is some(errand) and errand.purpose == :hang {
    0 <= errand.id < @yard.garments.size and @yard.can_bear(@yard.garments[errand.id], errand.line)
  }

pub fn Day.new(plan: Plan) -> Day {
  claim result.baskets == plan.baskets and result.yard.gusts == plan.gusts
  claim result.yard.strength == plan.strength
  claim result.yard.spare_pins == plan.pins and result.yard.tick == 0
  claim every item in result.yard.garments {
    item.water == item.kind.soaked and item.place is :indoors(_) | :basket
  }

  var laundry = Yard(plan.pins, gusts: plan.gusts, strength: plan.strength)
  for basket in plan.baskets {
    for kind in basket.kinds { laundry.add(kind, basket.owner, basket.arrives) }
  }

  Day { baskets: plan.baskets, yard: laundry }
}

pub fn Day.is_over(self) -> Bool {
  // Before sunset, the day goes on for just as long as any garment still needs you.
  claim result
    == (@yard.tick >= sun.sunset
      or every item in @yard.garments { item.place is :folded(_) | :flown(_, _) })

  @yard.tick >= sun.sunset or @baskets.all(it => it.status(@yard) is :short | :complete(_))
}

pub fn Day.advance(edit self) {
  spec before = old @yard
  claim identical(self, Day { ..old self, yard: @yard }) and @yard.gusts == before.gusts
  claim @yard.strength == before.strength
  claim if (old self).is_over() { identical(@yard, before) } else { @yard.tick == before.tick + 1 }
  claim @yard.garments.size == before.garments.size and @yard.spare_pins == before.spare_pins

  // While the clock runs, what's hanging stays put unless the pull exceeds the grip. All that
  // happens to the rest is that it's handed over.
  claim (old self).is_over() or every id, was in before.garments {
    now = @yard.garments[id]
    match was.place {
      :hung(hanging) if wind.pull(was.kind, before.wind_on(hanging)) > wind.grip(hanging.pins) =>
        now.place == :flown(hanging, before.tick)
      :hung(_) => now.place == was.place
      :indoors(until) if until <= @yard.tick => now == Garment { ..was, place: :basket }
      else => now == was
    }
  }

  if not @is_over() { @yard.advance() }
  proof kinds_are_kept(old @yard.garments, @yard.garments)
}

pub fn Day.distance_reeled(self, line: Line) -> Int { @reeled[Int(line)] }

pub fn Day.go_to(edit self, line: Line) {
  claim identical(self, Day { ..old self, line })

  @line = line
}

// Reels your line by hand.
pub fn Day.pull(edit self, distance: Int) {
  claim is_handiwork(old self, self, none) and @errand is none
  claim every line: Line {
    turned(old self, self, line)
      == to_go(old self, line) + if line == old @line { distance } else { 0 }
  }

  @finish_errand()
  @reel(@line, distance)
}

// Does the obvious thing with a garment. One that's in a basket is hung on your line. One that's
// hanging is reeled to its window, and taken in if it's dry.
pub fn Day.choose(edit self, id: Int) {
  claim is_handiwork(old self, self, none)
  claim every line: Line { turned(old self, self, line) == to_go(old self, line) }

  // All that's left to reel is for this garment. If it's hanging, that brings it to your window.
  claim if @errand is some(errand) { errand.id == id and errand.line == @line }
  claim if @yard.garments[id].place is :hung(hanging) {
    @line == hanging.line
      and (hanging.position + to_go(self, @line)).floor_mod(rope.length) == at_window
  }

  // A click that's refused leaves the day just as the last order would have.
  claim if fails { identical(self, (old self).after_errand()) }

  // It's refused for its weight just when it would overload your line, counting the last order and
  // whatever else is wrong.
  spec found = (old self).after_errand().yard
  spec chosen = found.garments[id]
  spec spare = found.strength - found.load(old @line)
  claim if chosen.place == :basket and chosen.weight() > spare {
    fails Refusal.too_heavy(excess)
      and (excess.line, excess.kind) == (@line, chosen.kind)
      and (excess.weight, excess.spare) == (chosen.weight(), spare)
  } else {
    never fails Refusal.too_heavy(_)
  }

  @finish_errand()
  item = @yard.garments[id]
  match item.place {
    :basket => {
      if refusal.too_heavy(@yard, item, @line) is some(why) { fail Refusal.too_heavy(why) }
      if refusal.too_few_pins(@yard, item.kind, @line) is some(why) {
        fail Refusal.too_few_pins(why)
      }

      distance = way_to_room(@yard, item.kind, @line) else fail Refusal.no_room(@line, item.kind)
      @errand = Errand { line: @line, distance, id, purpose: :hang }
    }
    :hung(hanging) => {
      distance = rope.shortest_way(hanging.position, at_window)
      purpose: Purpose = if item.is_dry() { :take_in } else { :look }
      @line = hanging.line
      @errand = Errand { line: @line, distance, id, purpose }
    }
    else => return
  }
}

// Hangs the first garment that your line can bear from this owner's basket, or with none, from
// anyone's. If the line can bear none of them, the first is refused.
pub fn Day.hang_next(edit self, owner: Neighbor?) {
  claim is_handiwork(old self, self, none)
  claim every line: Line { turned(old self, self, line) == to_go(old self, line) }
  claim if @errand is some(errand) {
    errand.line == @line and @yard.garments[errand.id].place == :basket
  }

  claim if fails { identical(self, (old self).after_errand()) }

  // It passes over just what's too heavy, and complains of weight only if everything is.
  spec found = (old self).after_errand().yard
  claim if @errand is some(errand) {
    is_offered(found.garments[errand.id], owner) and every item in found.garments[..errand.id] {
      not (is_offered(item, owner) and found.can_bear(item, @line))
    }
  }

  claim (fails Refusal.too_heavy(_))
    == (found.garments.any(it => is_offered(it, owner))
      and not found.garments.any(it => is_offered(it, owner) and found.can_bear(it, @line)))

  @finish_errand()
  first = @yard.garments.find_where(it => is_offered(it, owner)) else return
  bearable = @yard.garments.find_where(it => is_offered(it, owner) and @yard.can_bear(it, @line))
  @choose(bearable else first)
}

fn is_offered(item: Garment, owner: Neighbor?) -> Bool {
  item.place == :basket and item.owner == (owner else item.owner)
}

// The garment that your hands would work on: the one that's on its way, or else the nearest.
pub fn Day.at_hand(self) -> Int? {
  claim if @errand is some(errand) and errand.line == @line {
    result == errand.id
  } else if result is some(id) {
    @yard.within_reach(id)?.line == @line
  } else {
    every id in 0..@yard.garments.size { @yard.within_reach(id)?.line != @line }
  }

  if @errand is some(errand) and errand.line == @line { return errand.id }

  var near = List<(Int, Int)>()
  for id in 0..@yard.garments.size {
    hanging = @yard.within_reach(id) else continue
    if hanging.line == @line { near.push(((hanging.position - at_window).abs(), id)) }
  }

  near.min_by(it => it.0).map(it => it.1)
}

// Whether a gust on the lines needs every pin that the garment at hand has, or is about to get.
pub fn Day.needs_every_pin(self) -> Bool {
  claim result
    == if @at_hand() is some(id) {
      held = @yard.garments[id]
      not yard.would_hold(@yard, held.kind, @line, max(held.pins() - 1, 0))
    } else {
      false
    }

  item = @yard.garments[@at_hand() else return false]
  needed = @yard.least_pins(item.kind, @line)
  needed > 0 and item.pins() <= needed
}

pub type Touch = add_pin | remove_pin | take_in

pub fn Day.touch(edit self, touch: Touch) {
  spec is_refused =
    (old self).at_hand() is none or (touch == :remove_pin and (old self).needs_every_pin())
  claim is_handiwork(old self, self, (old self).at_hand())
  claim if is_refused { identical(self, old self) } else { @errand is none }
  claim every line: Line {
    turned(old self, self, line) == to_go(old self, line) - to_go(self, line)
  }

  id = @at_hand() else return
  if touch == :remove_pin and @needs_every_pin() { return }
  @finish_errand()
  match touch {
    :add_pin => @yard.add_pin(id)
    :remove_pin => @yard.remove_pin(id)
    :take_in => @yard.take_in(id)
  }

  proof kinds_are_kept(old @yard.garments, @yard.garments)
}

// Moves the garment at hand to the window of the next line, which becomes yours.
pub fn Day.move(edit self, direction: Direction) {
  spec found = (old self).after_errand()
  spec order = ((old self).at_hand(), (old @line).next(direction))
  claim is_any_handiwork(old self, self, none, (old self).at_hand())

  // With nothing at hand or nowhere to go, nothing happens. Otherwise the last order is finished,
  // and that's all unless the garment is moved.
  claim match order {
    (some(id), some(line)) => if succeeds and found.yard.garments[id].place is :hung(_) {
      is_moved(found, self, id, line)
    } else {
      identical(self, found)
    }
    else => identical(self, old self)
  }

  // It's refused just for weight, or else for the wind, or else for want of room.
  claim if order is (some(id), some(line)) and found.yard.garments[id].place is :hung(from) {
    item = found.yard.garments[id]
    if found.yard.load(line) + item.weight() > found.yard.strength {
      fails Refusal.too_heavy(_)
    } else if not yard.would_hold(found.yard, item.kind, line, from.pins) {
      fails Refusal.too_windy(_)
    } else if is_crowded(found.yard, item.kind, line, rope.span + 1) {
      fails Refusal.no_room(_, _)
    } else {
      succeeds
    }
  } else {
    succeeds
  }

  // A move never dries, wets or loses a garment, and every pin that's out stays on its garment.
  claim every id, was in old @yard.garments {
    now = @yard.garments[id]
    now.water == was.water
      and now.is_lost() == was.is_lost()
      and (now.pins() == was.pins() or old @errand?.id == id)
  }

  (some(id), some(line)) = (@at_hand(), @line.next(direction)) else return
  @finish_errand()

  // The errand may have brought it in dry, or a gust may have kept it in its basket.
  item = @yard.garments[id]
  if item.place is not :hung(_) { return }
  if refusal.too_heavy(@yard, item, line) is some(why) { fail Refusal.too_heavy(why) }
  if refusal.too_windy(@yard, item, line) is some(why) { fail Refusal.too_windy(why) }
  distance = way_to_room(@yard, item.kind, line) else fail Refusal.no_room(line, item.kind)

  // Yard.move does nothing without room, so the prover is shown that the gap has come to the
  // window.
  proof reeling_brings_room(@yard.garments, item.kind, line, distance)
  @reel(line, distance)
  prove @yard.has_room(item.kind, line, at_window)
  @yard.move(id, line)
  @line = line
  proof kinds_are_kept(old @yard.garments, @yard.garments)
}

// Reels for the errand, by no more than `most`.
pub fn Day.continue_errand(edit self, most: Size) {
  claim is_handiwork(old self, self, none)
  claim every line: Line {
    due = to_go(old self, line)
    turned(old self, self, line) == max(-most, min(due, most))
      and to_go(self, line) == due - turned(old self, self, line)
  }

  // A garment that's refused when it gets to the window uses no pin, and the refusal is recorded.
  claim if old @errand is some(errand)
      and errand.purpose == :hang
      and @errand is none
      and refusal.too_few_pins(old @yard, (old @yard).garments[errand.id].kind, errand.line)
        is some(shortage) {
    @late_refusals == old @late_refusals + [shortage] and @yard.spare_pins == old @yard.spare_pins
  } else {
    @late_refusals == old @late_refusals
  }

  errand = @errand.take() else return
  step = errand.distance.clamp(-most, most)
  @reel(errand.line, step)
  if step != errand.distance {
    @errand = Errand { ..errand, distance: errand.distance - step }
  } else if errand.purpose == :hang {
    match refusal.too_few_pins(@yard, @yard.garments[errand.id].kind, errand.line) {
      some(shortage) => @late_refusals.push(shortage)
      none => @yard.hang(errand.id, errand.line)
    }
  } else if errand.purpose == :take_in and @yard.garments[errand.id].is_dry() {
    @yard.take_in(errand.id)
  }

  proof kinds_are_kept(old @yard.garments, @yard.garments)
}

// A new order hurries the last one to its end, so that quick clicks are never lost.
pub fn Day.finish_errand(edit self) {
  claim is_handiwork(old self, self, none) and @errand is none
  claim every line: Line { turned(old self, self, line) == to_go(old self, line) }

  @continue_errand(rope.length)
}

// The day as your next order will find it.
pub fn Day.after_errand(take self) -> Day {
  @finish_errand()
  self
}

fn Day.reel(edit self, line: Line, distance: Int) {
  proved require @errand is none
  claim @yard.garments == (old @yard.garments).map(it => it.reeled(line, distance))
  claim every other: Line {
    turned(old self, self, other) == if other == line { distance } else { 0 }
  }

  @yard.reel(line, distance)
  @reeled[Int(line)] += distance
  proof kinds_are_kept(old @yard.garments, @yard.garments)
}

// How far a line's pulleys have turned between two moments.
spec fn turned(before: Day, after: Day, line: Line) -> Int {
  after.distance_reeled(line) - before.distance_reeled(line)
}

// How far a line has still to be reeled for an errand.
spec fn to_go(today: Day, line: Line) -> Int {
  if today.errand is some(errand) and errand.line == line { errand.distance } else { 0 }
}

// A garment has gone to a line's window with its pins, and you with it. Only that line has turned,
// and by no more than it took to make room.
spec fn is_moved(before: Day, after: Day, id: Int, line: Line) -> Bool {
  was = before.yard.garments[id]
  distance = turned(before, after, line)
  after.line == line
    and after.errand is none
    and after.yard.spare_pins == before.yard.spare_pins
    and after.yard.garments[id].place is :hung(now)
    and (now.line, now.position, now.pins) == (line, at_window, was.pins())
    and is_crowded(before.yard, was.kind, line, distance.abs())
    and every other: Line { other == line or turned(before, after, other) == 0 }
}

// Every order but a move leaves each garment on the line that it's on.
spec fn is_handiwork(before: Day, after: Day, touched: Int?) -> Bool {
  is_any_handiwork(before, after, touched, none)
}

// This is all that any order of yours can do. It takes no time, dries nothing and loses nothing.
// It handles just the garment that's `touched`, and the one that an errand was fetching. Only
// one that's `moved` can change lines.
spec fn is_any_handiwork(before: Day, after: Day, touched: Int?, moved: Int?) -> Bool {
  after.baskets == before.baskets
    and after.yard.tick == before.yard.tick
    and after.yard.gusts == before.yard.gusts
    and after.yard.strength == before.yard.strength
    and after.yard.pin_count == before.yard.pin_count
    and after.yard.garments.size == before.yard.garments.size
    and yard.leaves_none_short(before.yard, after.yard)
    and every id, was in before.yard.garments {
      now = after.yard.garments[id]
      now == Garment { ..was, place: now.place } and match (was.place, now.place) {
        (:hung(from), :hung(to)) if moved == id and to.line != from.line => to.pins == from.pins
        // Whatever else stays out goes just as far as its own line's pulleys have turned.
        (:hung(from), :hung(to)) => to.line == from.line
          and (to.pins == from.pins or touched == id)
          and to.position
            == (from.position + turned(before, after, from.line)).floor_mod(rope.length)
        (:basket | :hung(_), _) if touched == id or before.errand?.id == id =>
          now.place is :basket | :hung(_) | :folded(_)
        else => now.place == was.place
      }
    }
}
