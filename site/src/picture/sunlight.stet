// The sun, and the shaft of light that it sends down the courtyard.
import ../rules/sun
import ./layout { x_of, y_of }

const sun_y = 62.0

// At this depth below each line, which is halfway down its laundry, the beam is just what's lit.
const laundry_depth = 60.0

// Where a straight line crosses the height `y`, given where it crosses the top and bottom laundry.
fn crossing(top: Int, bottom: Int, y: F64) -> F64 {
  x_of(top) + F64(bottom - top) * (y - laundry_depth - y_of(:top)) / (y_of(:bottom) - y_of(:top))
}

fn beam_middle(y: F64, tick: Int) -> F64 {
  crossing(sun.lit(:top, tick).middle(), sun.lit(:bottom, tick).middle(), y)
}

fn beam_corners(tick: Int) -> Text {
  (top, bottom) = (sun.lit(:top, tick), sun.lit(:bottom, tick))
  left = (top.left, bottom.left)
  right = (top.right, bottom.right)
  [(sun_y, left), (sun_y, right), (layout.ground, right), (layout.ground, left)]
    .map(((y, edge)) => "{crossing(edge.0, edge.1, y).round()},{y}")
    .join(" ")
}

pub view Sunlight(tick: Int) {
  live lateness = max(tick - sun.at(15, 0), 0)

  <defs>
    <linearGradient id="beam" x1="0" y1="0" x2="0" y2="1">
      <stop offset="0" stop-color="#fff3b8" stop-opacity="0"/>
      <stop offset="0.1" stop-color="#fff0ad" stop-opacity="0.8"/>
      <stop offset="1" stop-color="#ffdc8c" stop-opacity="0.68"/>
    </linearGradient>
    <clipPath id="between-walls"><rect x="136" width="528" height={layout.height}/></clipPath>
  </defs>
  <rect
    x="-2000"
    y="-1000"
    width="4800"
    height="3300"
    fill="#d8466b"
    opacity={F64(@lateness / 30) / 100.0}
  />
  <polygon
    class="beam"
    points={beam_corners(tick)}
    fill="url(#beam)"
    clip-path="url(#between-walls)"
  />
  <g transform="translate({beam_middle(sun_y, tick)} {sun_y - 10.0})">
    <circle r="40" fill="#fff6c9" opacity="0.5"/>
    <circle r="27" fill="#ffd84d"/>
  </g>
}
