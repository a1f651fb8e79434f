// Where things are in the picture of the courtyard.
import ../rules/neighbor { Neighbor }
import ../rules/rope { Line, Position }
import ../rules/yard { washday_strength }

pub const width = 800.0
pub const height = 880.0
pub const ground = 800.0
pub const pulley_radius = 19.0

// A garment's halo lights up behind it and takes its clicks. It reaches this far past the cloth.
pub const halo_above = 16.0
pub const halo_below = 8.0

const near_pulley = 160.0
const top_line = 190.0
const storey = 205.0

pub fn x_of(across: Int) -> F64 { near_pulley + F64(across) }

// The height of a line's pulleys.
pub fn y_of(line: Line) -> F64 { top_line + storey * F64(Int(line)) }

// The front strand takes up the slack, which lets the laundry on the back one show above it.
// There's no room for more than a washday's full load, so the morning's stronger lines stop there.
pub fn sag(is_in_front: Bool, load: Int) -> F64 {
  if is_in_front { 9.0 + 5.0 * F64(min(load, washday_strength)) } else { 4.0 }
}

pub fn rope_y(line: Line, position: Position, load: Int) -> F64 {
  x = rope.across(position)
  side = if rope.is_in_front(position) { 1.0 } else { -1.0 }
  past_axle = F64(min(x, rope.span - x)) - pulley_radius
  if past_axle < 0.0 {
    return y_of(line) + side * (pulley_radius.powi(2) - past_axle.powi(2)).sqrt()
  }

  along = past_axle / (F64(rope.span) - 2.0 * pulley_radius)
  y_of(line)
    + side * pulley_radius
    + sag(rope.is_in_front(position), load) * 4.0 * along * (1.0 - along)
}

// The line that's nearest to a height, and whether it's the front strand that would be grabbed
// there. That one gets all the empty air, since dragging it outward is what people expect.
pub fn strand_at(y: F64) -> (Line, Bool) {
  line = Line.all.last_where(it => y >= y_of(it) - 50.0) else :top
  (line, (y - (y_of(line) - pulley_radius)).abs() > 12.0)
}

// The neighbors' windows go down the far wall, one above another, with their middles at this x.
pub const neighbors_x = 736
pub const window_height = 86
pub const sill_height = 8
const first_sill = 160
const window_spacing = 116

// Where a neighbor's window ends and its sill begins.
pub fn sill_y(owner: Neighbor) -> Int { first_sill + window_spacing * Int(owner) }

// The middle of the bare wall between a neighbor's sill and the next window down.
pub fn wall_below(owner: Neighbor) -> Int {
  bare = window_spacing - window_height - sill_height
  sill_y(owner) + sill_height + bare / 2
}
