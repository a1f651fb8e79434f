// The orders that you can give, and the garment that your hands would work on.
part of day

// Reels your line by hand.
pub fn Day.pull(edit self, distance: Int) {
  claim is_handiwork(old self, self, :nothing) and @errand is none
  claim every line: Line {
    turned(old self, self, line)
      == to_go(old self, line) + if line == old @line { distance } else { 0 }
  }

  @finish_errand()
  @reel(@line, distance)
}

// Does the obvious thing with a garment. One that's in a basket is hung on your line. One that's
// hanging is reeled to its window, and taken in if it's dry.
pub fn Day.choose(edit self, id: Int) {
  claim is_handiwork(old self, self, :nothing)
  claim every line: Line { turned(old self, self, line) == to_go(old self, line) }

  // All that's left to reel is for this garment. If it's hanging, that brings it to your window.
  claim if @errand is some(errand) { errand.id == id and errand.line == @line }
  claim if @yard.garments[id].place is :hung(hanging) {
    @line == hanging.line
      and (hanging.position + to_go(self, @line)).floor_mod(rope.length) == at_window
  }

  // A click that's refused leaves the day just as the last order would have.
  claim if fails { identical(self, (old self).after_errand()) }

  // It's refused for its weight just when it would overload your line, counting the last order and
  // whatever else is wrong.
  spec found = (old self).after_errand().yard
  spec chosen = found.garments[id]
  spec spare = found.strength - found.load(old @line)
  claim if chosen.place == :basket and chosen.weight() > spare {
    fails Refusal.too_heavy(excess)
      and (excess.line, excess.kind) == (@line, chosen.kind)
      and (excess.weight, excess.spare) == (chosen.weight(), spare)
  } else {
    never fails Refusal.too_heavy(_)
  }

  @finish_errand()
  item = @yard.garments[id]
  match item.place {
    :basket => {
      if refusal.too_heavy(@yard, item, @line) is some(why) { fail Refusal.too_heavy(why) }
      if refusal.too_few_pins(@yard, item.kind, @line) is some(why) {
        fail Refusal.too_few_pins(why)
      }

      distance = way_to_room(@yard, item.kind, @line) else fail Refusal.no_room(@line, item.kind)
      @errand = Errand { line: @line, distance, id, purpose: :hang }
    }
    :hung(hanging) => {
      distance = rope.shortest_way(hanging.position, at_window)
      purpose: Purpose = if item.is_dry() { :take_in } else { :look }
      @line = hanging.line
      @errand = Errand { line: @line, distance, id, purpose }
    }
    else => return
  }
}

// Hangs the first garment that your line can bear from this owner's basket, or with none, from
// anyone's. If the line can bear none of them, the first is refused.
pub fn Day.hang_next(edit self, owner: Neighbor?) {
  claim is_handiwork(old self, self, :nothing)
  claim every line: Line { turned(old self, self, line) == to_go(old self, line) }
  claim if @errand is some(errand) {
    errand.line == @line and @yard.garments[errand.id].place == :basket
  }

  claim if fails { identical(self, (old self).after_errand()) }

  // It passes over just what's too heavy, and complains of weight only if everything is.
  spec found = (old self).after_errand().yard
  claim if @errand is some(errand) {
    is_offered(found.garments[errand.id], owner) and every item in found.garments[..errand.id] {
      not (is_offered(item, owner) and found.can_bear(item, @line))
    }
  }

  claim (fails Refusal.too_heavy(_))
    == (found.garments.any(it => is_offered(it, owner))
      and not found.garments.any(it => is_offered(it, owner) and found.can_bear(it, @line)))

  @finish_errand()
  first = @yard.garments.find_where(it => is_offered(it, owner)) else return
  bearable = @yard.garments.find_where(it => is_offered(it, owner) and @yard.can_bear(it, @line))
  @choose(bearable else first)
}

fn is_offered(item: Garment, owner: Neighbor?) -> Bool {
  item.place == :basket and item.owner == (owner else item.owner)
}

// The garment that your hands would work on: the one that's on its way, or else the nearest.
pub fn Day.at_hand(self) -> Int? {
  claim if @errand is some(errand) and errand.line == @line {
    result == errand.id
  } else if result is some(id) {
    @yard.within_reach(id)?.line == @line
  } else {
    every id in 0..@yard.garments.size { @yard.within_reach(id)?.line != @line }
  }

  if @errand is some(errand) and errand.line == @line { return errand.id }

  var near = List<(Int, Int)>()
  for id in 0..@yard.garments.size {
    hanging = @yard.within_reach(id) else continue
    if hanging.line == @line { near.push(((hanging.position - at_window).abs(), id)) }
  }

  near.min_by(it => it.0).map(it => it.1)
}

// Whether a gust on the lines needs every pin that the garment at hand has, or is about to get.
pub fn Day.needs_every_pin(self) -> Bool {
  claim result
    == if @at_hand() is some(id) {
      held = @yard.garments[id]
      not yard.would_hold(@yard, held.kind, @line, max(held.pins() - 1, 0))
    } else {
      false
    }

  item = @yard.garments[@at_hand() else return false]
  needed = @yard.least_pins(item.kind, @line)
  needed > 0 and item.pins() <= needed
}

pub type Touch = add_pin | remove_pin | take_in

pub fn Day.touch(edit self, touch: Touch) {
  spec is_refused =
    (old self).at_hand() is none or (touch == :remove_pin and (old self).needs_every_pin())
  claim is_handiwork(old self, self, :touched((old self).at_hand()))
  claim if is_refused { identical(self, old self) } else { @errand is none }
  claim every line: Line {
    turned(old self, self, line) == to_go(old self, line) - to_go(self, line)
  }

  id = @at_hand() else return
  if touch == :remove_pin and @needs_every_pin() { return }
  @finish_errand()
  match touch {
    :add_pin => @yard.add_pin(id)
    :remove_pin => @yard.remove_pin(id)
    :take_in => @yard.take_in(id)
  }

  proof kinds_are_kept(old @yard.garments, @yard.garments)
}

// Moves the garment at hand to the window of the next line, which becomes yours.
pub fn Day.move(edit self, direction: Direction) {
  spec found = (old self).after_errand()
  spec order = ((old self).at_hand(), (old @line).next(direction))
  claim is_handiwork(old self, self, :moved((old self).at_hand()))

  // With nothing at hand or nowhere to go, nothing happens. Otherwise the last order is finished,
  // and that's all unless the garment is moved.
  claim match order {
    (some(id), some(line)) => if succeeds and found.yard.garments[id].place is :hung(_) {
      is_moved(found, self, id, line)
    } else {
      identical(self, found)
    }
    else => identical(self, old self)
  }

  // It's refused just for weight, or else for the wind, or else for want of room.
  claim if order is (some(id), some(line)) and found.yard.garments[id].place is :hung(from) {
    item = found.yard.garments[id]
    if found.yard.load(line) + item.weight() > found.yard.strength {
      fails Refusal.too_heavy(_)
    } else if not yard.would_hold(found.yard, item.kind, line, from.pins) {
      fails Refusal.too_windy(_)
    } else if is_crowded(found.yard, item.kind, line, rope.span + 1) {
      fails Refusal.no_room(_, _)
    } else {
      succeeds
    }
  } else {
    succeeds
  }

  // A move never dries, wets or loses a garment, and every pin that's out stays on its garment.
  claim every id, was in old @yard.garments {
    now = @yard.garments[id]
    now.water == was.water
      and now.is_lost() == was.is_lost()
      and (now.pins() == was.pins() or old @errand?.id == id)
  }

  (some(id), some(line)) = (@at_hand(), @line.next(direction)) else return
  @finish_errand()

  // The errand may have brought it in dry, or a gust may have kept it in its basket.
  item = @yard.garments[id]
  if item.place is not :hung(_) { return }
  if refusal.too_heavy(@yard, item, line) is some(why) { fail Refusal.too_heavy(why) }
  if refusal.too_windy(@yard, item, line) is some(why) { fail Refusal.too_windy(why) }
  distance = way_to_room(@yard, item.kind, line) else fail Refusal.no_room(line, item.kind)

  // Yard.move does nothing without room, so these two steps show that the gap is at the window.
  proof reeling_brings_room(@yard.garments, item.kind, line, distance)
  @reel(line, distance)
  prove @yard.has_room(item.kind, line, at_window)
  @yard.move(id, line)
  @line = line
  proof kinds_are_kept(old @yard.garments, @yard.garments)
}
