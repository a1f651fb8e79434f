// A garment's two markers are its badge and its red tag. This is where they go, measured from the
// point where it hangs.
import ../rules/garment { Kind }
import ../rules/rope { Position }
import ./cloth
import ./layout

// A badge is this far across, and so is a tag.
const size = 26.0

// From the middle of a badge to the middle of a tag that's on top of it.
const stacked = 25.0

pub data Spot { x: F64, y: F64 }
pub data Markers { badge: Spot, tag: Spot }

// The front strand has its markers at the hem. The back one has them between the strands, since
// what's above that belongs to another line, and what's below can be hidden by the front one.
pub fn place(kind: Kind, position: Position, load: Int, has_tag: Bool) -> Markers {
  hem = cloth.height(kind)
  stretch = rope.covered(position, kind.width)

  // Cloth bunches up at a pulley. Its markers keep to its own length of rope.
  bunching = F64(rope.across(position) - stretch.middle())
  slack = (F64(kind.width) - size) / 2.0
  x = bunching - bunching.clamp(-slack, slack)
  if rope.is_in_front(position) {
    return Markers { badge: Spot { x, y: hem + 10.0 }, tag: Spot { x, y: hem + 10.0 - stacked } }
  }

  lowest = lowest_badge(position, load)
  if F64(stretch.right - stretch.left) >= 2.0 * size {
    y = min(24.0, lowest)
    aside = if has_tag { size / 2.0 } else { 0.0 }
    return Markers { badge: Spot { x: aside, y }, tag: Spot { x: -aside, y } }
  }

  // What's too narrow for both side by side shows between them, where it can.
  y = min(hem, lowest)
  Markers { badge: Spot { x, y }, tag: Spot { x, y: min(4.0, y - stacked) } }
}

// How far below a garment on the back strand the middle of its badge can be.
fn lowest_badge(position: Position, load: Int) -> F64 {
  // A sheet that's bunched at a pulley hangs as high as the front strand does 30 nearer to the end.
  across = rope.across(position)
  in_front = max(min(across, rope.span - across) - 30, layout.pulley_radius.to_int_clamped())
  gap = layout.rope_y(:top, in_front, load) - layout.rope_y(:top, position, load)

  // A click that's up to 20 above a tilted garment still goes to it. Nothing is in front at the
  // very end of a line, so there a badge stays low enough for its tag to touch the cloth.
  max(gap - 20.0, 16.0)
}
