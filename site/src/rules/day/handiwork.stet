// What the claims about orders mean. Only proofs use these, and the code never calls them.
part of day

// What an order does to the garment at hand, if there is one.
type Handled = nothing | touched(id: Int?) | moved(id: Int?)

// This is all that any order of yours can do. It takes no time, dries nothing and loses nothing.
// Apart from reeling, it changes just the garment that's `handled`, and the one that an errand was
// fetching. Only one that's moved can change lines.
spec fn is_handiwork(before: Day, after: Day, handled: Handled) -> Bool {
  after.baskets == before.baskets
    and after.yard.tick == before.yard.tick
    and after.yard.gusts == before.yard.gusts
    and after.yard.strength == before.yard.strength
    and after.yard.pin_count == before.yard.pin_count
    and after.yard.garments.size == before.yard.garments.size
    and yard.leaves_none_short(before.yard, after.yard)
    and every id, was in before.yard.garments {
      now = after.yard.garments[id]
      now == Garment { ..was, place: now.place } and match (was.place, now.place) {
        (:hung(from), :hung(to)) if handled == :moved(id) and to.line != from.line =>
          to.pins == from.pins
        // Whatever else stays out goes just as far as its own line's pulleys have turned.
        (:hung(from), :hung(to)) => to.line == from.line
          and (to.pins == from.pins or handled == :touched(id))
          and to.position
            == (from.position + turned(before, after, from.line)).floor_mod(rope.length)
        (:basket | :hung(_), _) if handled == :touched(id) or before.errand?.id == id =>
          now.place is :basket | :hung(_) | :folded(_)
        else => now.place == was.place
      }
    }
}

// A garment has gone to a line's window with its pins, and you with it. Only that line has turned,
// and by no more than it took to make room.
spec fn is_moved(before: Day, after: Day, id: Int, line: Line) -> Bool {
  was = before.yard.garments[id]
  distance = turned(before, after, line)
  after.line == line
    and after.errand is none
    and after.yard.spare_pins == before.yard.spare_pins
    and after.yard.garments[id].place is :hung(now)
    and (now.line, now.position, now.pins) == (line, at_window, was.pins())
    and is_crowded(before.yard, was.kind, line, distance.abs())
    and every other: Line { other == line or turned(before, after, other) == 0 }
}

// How far a line's pulleys have turned between two moments.
spec fn turned(before: Day, after: Day, line: Line) -> Int {
  after.distance_reeled(line) - before.distance_reeled(line)
}

// How far a line has still to be reeled for an errand.
spec fn to_go(today: Day, line: Line) -> Int {
  if today.errand is some(errand) and errand.line == line { errand.distance } else { 0 }
}
