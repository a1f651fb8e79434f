// The shape of a clothesline. It's a loop, whose front strand runs out from your pulley to the far
// one, and whose back strand comes home again. Distances are in the picture's units.

// This is how far it is from one pulley to the other.
pub const span = 480
pub const length = 2 * span

pub table Line | label: Str {
  top          | "Top"
  middle       | "Middle"
  bottom       | "Bottom"
}

pub fn Line.is_above(self, other: Line) -> Bool { Int(self) < Int(other) }

pub type Direction = up | down

// The line that's just above or below this one.
pub fn Line.next(self, direction: Direction) -> Line? {
  claim result == match (self, direction) {
    (:middle, :up) => some(Line.top)
    (:top, :down) | (:bottom, :up) => some(Line.middle)
    (:middle, :down) => some(Line.bottom)
    (:top, :up) | (:bottom, :down) => none
  }

  Line.all.get(Int(self) + if direction == :up { -1 } else { 1 })
}

// How far round the loop something is, starting at your pulley and going out along the front.
pub type Position = Int where 0 <= it < length

// A stretch of the courtyard, measured across from your pulley.
pub data Stretch { left: Int, right: Int }

pub fn Stretch.middle(self) -> Int { (@left + @right) / 2 }
pub fn Stretch.has(self, x: Int) -> Bool { @left <= x <= @right }

// Where a position comes to when its line is reeled.
pub fn reeled(position: Position, distance: Int) -> Position {
  (position + distance.floor_mod(length)) % length
}

// How much rope there is from one position to another, going outward.
pub fn gap(from: Position, to: Position) -> Position {
  claim reeled(from, result) == to

  if from <= to { to - from } else { to - from + length }
}

// How far to reel so that what's at `from` comes to `to`. It's negative if inward is shorter.
pub fn shortest_way(from: Position, to: Position) -> Int {
  claim reeled(from, result) == to and result.abs() <= span

  outward = gap(from, to)
  if outward <= span { outward } else { outward - length }
}

pub fn is_in_front(position: Position) -> Bool { position < span }

// How far across the courtyard a position is, whichever strand it's on.
pub fn across(position: Position) -> Int {
  if is_in_front(position) { position } else { length - position }
}

// The stretch that a cloth covers. It bunches up as it goes round a pulley.
pub fn covered(position: Position, width: Int) -> Stretch {
  x = across(position)
  Stretch { left: max(x - width / 2, 0), right: min(x + width / 2, span) }
}
