// One piece of laundry, and the places where it can be.
import ./neighbor { Neighbor }
import ./rope { Line, Position }

// `soaked` is how much water a kind holds when it's handed over, and `sail` is how hard each step
// of the wind's force pulls on it. The first three kinds are never wet enough to drip.
pub table Kind | width: u8 | soaked: u16 | sail: u8 | weight: u8 | dripping_weight: u8 {
  sock         | 30        | 480         | 3        | 1          | 1
  shirt        | 76        | 800         | 6        | 2          | 2
  dress        | 64        | 800         | 7        | 2          | 2
  trousers     | 52        | 1100        | 5        | 2          | 3
  towel        | 56        | 1400        | 4        | 2          | 4
  sheet        | 116       | 1200        | 10       | 3          | 5
}

// Whether English takes one such garment as plural.
pub fn Kind.is_a_pair(self) -> Bool { self == :trousers }

pub const most_pins = 4
pub type Pins = Int where 0 <= it <= most_pins

// A little water goes unnoticed, so a dry shirt survives being reeled past a drip.
pub const dry_enough = 24

// A garment drips while it holds more water than this. Drips never soak another beyond it.
pub const drip_level = 800

pub data Hanging { line: Line, position: Position, pins: Pins }

pub type Place =
  | indoors(until: Int)
  | basket
  | hung(Hanging)
  | folded(tick: Int)
  | flown(from: Hanging, tick: Int)

pub data Garment { kind: Kind, owner: Neighbor, water: Int, place: Place }

pub fn Garment.is_dry(self) -> Bool { @water <= dry_enough }
pub fn Garment.is_dripping(self) -> Bool { @water > drip_level }
pub fn Garment.is_lost(self) -> Bool { @place is :flown(_, _) }

pub fn Garment.weight(self) -> Int {
  if @is_dripping() { @kind.dripping_weight } else { @kind.weight }
}

// What it adds to a line's load, whichever strand it's on.
pub fn Garment.weight_on(self, line: Line) -> Int {
  if @place is :hung(hanging) and hanging.line == line { @weight() } else { 0 }
}

// This rounds up, so that only a dry garment is ever shown as 0% damp.
pub fn Garment.percent_damp(self) -> Int {
  claim (result == 0) == @is_dry()

  (100 * max(@water - dry_enough, 0)).ceil_div(Int(@kind.soaked) - dry_enough)
}

pub fn Garment.title(self) -> Text { "{@owner.title}’s {@kind.name}" }

pub fn Garment.hanging(self) -> Hanging? {
  if @place is :hung(hanging) { hanging } else { none }
}

pub fn Garment.folded_at(self) -> Int? {
  if @place is :folded(tick) { tick } else { none }
}

// A garment that flies away takes its pins with it.
pub fn Garment.pins(self) -> Int {
  match @place {
    :hung(hanging) | :flown(hanging, _) => hanging.pins
    else => 0
  }
}

// Whether there's no room for a `kind` at this position because of this garment.
pub fn Garment.blocks(self, kind: Kind, line: Line, position: Position) -> Bool {
  hanging = @hanging() else return false
  room = (Int(@kind.width) + kind.width) / 2
  hanging.line == line and rope.shortest_way(hanging.position, position).abs() < room
}

pub fn Garment.overlaps(self, other: Garment) -> Bool {
  hanging = other.hanging() else return false
  @blocks(other.kind, hanging.line, hanging.position)
}

// The same garment once `line` has been reeled, which changes nothing unless it hangs there.
pub fn Garment.reeled(self, line: Line, distance: Int) -> Garment {
  hanging = @hanging() else return self
  if hanging.line != line { return self }
  position = rope.reeled(hanging.position, distance)
  Garment { ..self, place: :hung(Hanging { ..hanging, position }) }
}

// Everything on a line moves by the distance that's reeled, and nothing else about it changes.
pub proof fn reeling_moves_all_alike(before: Garment, line: Line, distance: Int) {
  spec after = before.reeled(line, distance)
  claim if before.place is :hung(was) and was.line == line {
    after.place is :hung(now)
      and rope.gap(was.position, now.position) == distance.floor_mod(rope.length)
      and after == Garment { ..before, place: :hung(Hanging { ..was, position: now.position }) }
  } else {
    after == before
  }
}

// Whether all three hang on one line, where going outward from `a` you come to `b` before `c`.
spec fn are_in_order(a: Garment, b: Garment, c: Garment) -> Bool {
  (:hung(first), :hung(second), :hung(third)) = (a.place, b.place, c.place) else return false
  first.line == second.line == third.line
    and rope.gap(first.position, second.position) < rope.gap(first.position, third.position)
}

pub proof fn reeling_keeps_order(a: Garment, b: Garment, c: Garment, line: Line, distance: Int) {
  claim are_in_order(a, b, c)
    == are_in_order(a.reeled(line, distance), b.reeled(line, distance), c.reeled(line, distance))
}
