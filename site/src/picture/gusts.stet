// What the wind looks like: its ripples, the flapping of laundry, and the flight of what's lost.
import ../game
import ../rules/garment { Garment, Hanging }
import ../rules/neighbor { Neighbor }
import ../rules/rope { Line }
import ../rules/wind { Gust }
import ../saved
import ./cloth { Cloth }
import ./layout { x_of, y_of }

// A gust that's still on its way is drawn this many times nearer, to keep it in the picture.
const foreshortening = 12.0

const flight_seconds = 4.0

// Where a gust's front is drawn. This follows `Gust.front`, and moves between its ticks too.
fn front_x(gust: Gust, now: F64) -> F64 {
  to_come = (F64(gust.arrives) - now) * F64(wind.speed)
  x_of(rope.span) + if to_come > 0.0 { to_come / foreshortening } else { to_come }
}

// How many degrees a garment is blown out of true. It lifts as a gust comes, and settles after.
pub fn flap(hanging: Hanging) -> F64 {
  gust = game.gust else return 0.0
  x = x_of(rope.across(hanging.position))
  depth = x - front_x(gust, game.now)
  strength = min((depth + 20.0) / 60.0, (F64(wind.length) - depth) / 70.0).clamp(0.0, 1.0)
  flutter = (game.now * 1.9 + x / 20.0).sin()
  (strength * F64(Int(gust.force_on(hanging.line))).sqrt() * (24.0 + 5.0 * flutter)).round_to(1)
}

pub view Ripples(gust: Gust, line: Line) {
  live force = gust.force_on(line)
  live label_height = label_y(line)

  if @force == :calm { return }
  <g
    id="ripples-{line.name}"
    class="ripples"
    transform="translate({front_x(gust, game.now).round_to(1)} {y_of(line)})"
  >
    for streak in 0..=Int(@force) {
      <path d={ripple(streak, game.now)}/>
    }
  </g>
  <g
    class="wind-label force-{@force.name}"
    transform="translate({layout.neighbors_x} {@label_height})"
  >
    <rect x="-46" y="-12" width="92" height="24" rx="12"/>
    <text y="5.5">"‹ {@force.label}"</text>
  </g>
}

// Laundry or a tag can be reeled to anywhere between the walls. So a line's label goes on the
// neighbors' wall, in the gap between two windows that's nearest to its pulley.
fn label_y(line: Line) -> Int {
  gaps = Neighbor.all.map(layout.wall_below)
  gaps.min_by(y => (F64(y) - y_of(line)).abs()) else panic("there are no neighbors")
}

// A wavy streak with a curl at its head.
fn ripple(streak: Int, now: F64) -> Text {
  (left, y) = [(8, 62.0), (30, 36.0), (44, 88.0), (14, 10.0), (20, 112.0)][streak]
  var path = ""
  for x in left..wind.length by 8 {
    wave = (y + 5.0 * (F64(x) / 16.0 + now * 0.7 + F64(streak)).sin()).round_to(1)
    path += if x == left { "M{x + 6} {wave - 12.0}a7 7 0 1 0-6 12" } else { "L{x} {wave}" }
  }

  path
}

pub view Flight(item: Garment, from: Hanging, tick: Int) {
  // It sets off from where the line sagged with it still on, whatever the line does afterward.
  var start_y = layout.rope_y(from.line, from.position, game.load(from.line) + item.weight())
  live seconds = min((game.now - F64(tick)) / saved.pace.ticks_a_second, flight_seconds)

  if @seconds < flight_seconds {
    x = x_of(rope.across(from.position)) - 110.0 * @seconds - 30.0 * (3.0 * @seconds).sin()
    y = @start_y - 50.0 * @seconds.powi(2) + 14.0 * (5.0 * @seconds).sin()
    <g
      class="flight"
      transform="translate({x} {y}) rotate({190.0 * @seconds}) scale({1.0 - @seconds / 6.0})"
      opacity={min(flight_seconds - @seconds, 1.0)}
    >
      <Cloth kind={item.kind} owner={item.owner} damp={item.percent_damp()}/>
    </g>
  }
}
