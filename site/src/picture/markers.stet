// A garment's two markers: the badge that says how it's drying, and the red tag that asks for pins.
// Their spots are measured from the point where it hangs.
import ../rules/drying { Exposure }
import ../rules/garment { Kind }
import ../rules/rope { Position }
import ./cloth
import ./layout

// A badge is this far across, and so is a tag.
const size = 26.0
const radius = size / 2.0
const tag_height = 21.0

// A tag that's stacked on a badge leaves this gap, which puts their middles `stacked` apart.
const stacking_gap = 1.5
const stacked = radius + stacking_gap + tag_height / 2.0

// A badge that hangs from a hem overlaps it by this much.
const hem_overlap = 3.0

// Markers that are side by side have their tops this far down, which is just clear of the pins.
const under_the_pins = 11.0

// A tag whose middle is this far down lies over the pins, and leaves most of the cloth in sight.
const over_the_pins = 4.0

// Any higher, and a badge would lift its tag off the cloth. Here the tag overlaps the top by 1.5.
const highest_badge = stacked - tag_height / 2.0 + 1.5

// The rope's slope lifts one end of a garment's halo by about this much.
const halo_tilt = 4.0

// A sheet that's bunched at a pulley has its middle less than this far from the point where it
// hangs.
const most_bunching = Int(Kind.sheet.width) / 4 + 1

pub data Spot { x: F64, y: F64 }
pub data Markers { badge: Spot, tag: Spot }

// The front strand has its markers at the hem. The back one has them between the strands, since
// what's above that belongs to another line, and what's below can be hidden by the front one.
pub fn place(kind: Kind, position: Position, load: Int, has_tag: Bool) -> Markers {
  hem = cloth.height(kind)
  stretch = rope.covered(position, kind.width)

  // Cloth bunches up at a pulley. Its markers keep to its own length of rope.
  bunching = F64(rope.across(position) - stretch.middle())
  slack = (F64(kind.width) - size) / 2.0
  x = bunching - bunching.clamp(-slack, slack)
  if rope.is_in_front(position) {
    y = hem - hem_overlap + radius
    return Markers { badge: Spot { x, y }, tag: Spot { x, y: y - stacked } }
  }

  lowest = lowest_badge(position, load)
  if F64(stretch.right - stretch.left) >= 2.0 * size {
    y = min(under_the_pins + radius, lowest)
    aside = if has_tag { radius } else { 0.0 }
    return Markers { badge: Spot { x: aside, y }, tag: Spot { x: -aside, y } }
  }

  // What's too narrow for both side by side shows between them, where it can.
  y = min(hem, lowest)
  Markers { badge: Spot { x, y }, tag: Spot { x, y: min(over_the_pins, y - stacked) } }
}

// How far below a garment on the back strand the middle of its badge can be. That has to stay above
// the halo of whatever passes in front, or a click on the badge would go to the wrong garment.
fn lowest_badge(position: Position, load: Int) -> F64 {
  // The front strand rises toward each end, so the highest thing that can be in front is a bunched
  // sheet that hangs from nearer the end.
  across = rope.across(position)
  from_the_end = min(across, rope.span - across)
  in_front = max(from_the_end - most_bunching, layout.pulley_radius.to_int_clamped())
  between_strands = layout.rope_y(:top, in_front, load) - layout.rope_y(:top, position, load)

  // The strands meet at the very end of a line, but nothing is in front there.
  max(between_strands - (layout.halo_above + halo_tilt), highest_badge)
}

pub view Tag(missing: Int, spot: Spot) {
  <g class="tag" transform="translate({spot.x} {spot.y})">
    <rect x={-size / 2.0} y={-tag_height / 2.0} width={size} height={tag_height} rx="8"/>
    <text y="5.5">"+{missing}"</text>
  </g>
}

pub view Badge(damp: Int, exposed: Exposure, spot: Spot) {
  <g transform="translate({spot.x} {spot.y})">
    if damp == 0 {
      <g class="dry"><circle r={radius}/><path d="M-6 0l4 5l8-9"/></g>
    } else {
      <circle class="dial" r={radius}/>
      <circle
        class="progress"
        r={radius - 2.0}
        pathLength="100"
        stroke-dasharray="{100 - damp} 100"
      />
      <path class="symbol" d={symbol(exposed)}/>
    }
  </g>
}

table symbol(exposed: Exposure) -> Str {
  :sun   => "M-3 0a3 3 0 0 1 6 0a3 3 0 0 1-6 0M0-7v1M0 7v-1M-7 0h1M7 0h-1M-5-5l1 1M5 5l-1-1M-5 5l1-1M5-5l-1 1"
  :shade => "M-4 3a2.5 2.5 0 0 1 0-5a3.6 3.6 0 0 1 7 0a2.5 2.5 0 0 1 1 5z"
  :drip  => "M0-6q4 5 4 7.5a4 4 0 0 1-8 0q0-2.5 4-7.5z"
}
