// The sun, and the shaft of light that it sends down the courtyard.
import ../rules/sun
import ./layout { x_of, y_of }

const sun_y = 62.0

// At this depth below each line, which is halfway down its laundry, the beam is just what's lit.
const laundry_depth = 60.0

fn beam_middle(y: F64, tick: Int) -> F64 {
  (top, bottom) = (x_of(sun.lit(:top, tick).middle()), x_of(sun.lit(:bottom, tick).middle()))
  top + (bottom - top) * (y - laundry_depth - y_of(:top)) / (y_of(:bottom) - y_of(:top))
}

fn beam_corners(tick: Int) -> Text {
  lit = sun.lit(:top, tick)
  half = F64(lit.right - lit.left) / 2.0
  [(sun_y, -half), (sun_y, half), (layout.ground, half), (layout.ground, -half)]
    .map(((y, side)) => "{(beam_middle(y, tick) + side).round()},{y}")
    .join(" ")
}

pub view Sunlight(tick: Int) {
  live lateness = max(tick - sun.at(15, 0), 0)

  <defs>
    <linearGradient id="beam" x1="0" y1="0" x2="0" y2="1">
      <stop offset="0" stop-color="#fff3b8" stop-opacity="0"/>
      <stop offset="0.1" stop-color="#fff0ad" stop-opacity="0.8"/>
      <stop offset="1" stop-color="#ffdc8c" stop-opacity="0.68"/>
    </linearGradient>
    <clipPath id="between-walls"><rect x="136" width="528" height={layout.height}/></clipPath>
  </defs>
  <rect
    x="-2000"
    y="-1000"
    width="4800"
    height="3300"
    fill="#d8466b"
    opacity={F64(@lateness / 30) / 100.0}
  />
  <polygon
    class="beam"
    points={beam_corners(tick)}
    fill="url(#beam)"
    clip-path="url(#between-walls)"
  />
  <g transform="translate({beam_middle(sun_y, tick)} {sun_y - 10.0})">
    <circle r="40" fill="#fff6c9" opacity="0.5"/>
    <circle r="27" fill="#ffd84d"/>
  </g>
}
