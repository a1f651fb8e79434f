// The time of day, and the shaft of sunlight that moves with it.
import ./rope { Line, Stretch }

pub const ticks_a_minute = 3
const first_hour = 8

pub const sunset = at(18, 0)

// The top line gets the most sun, to make up for getting the most wind.
table beam_width(line: Line) -> Int {
  :top    => 260
  :middle => 200
  :bottom => 140
}

// The tick for a time of day.
pub fn at(hour: Int, minute: Int) -> Int { ((hour - first_hour) * 60 + minute) * ticks_a_minute }

pub fn clock(tick: Int) -> Text {
  minutes = tick / ticks_a_minute
  "{first_hour + minutes / 60}:{(minutes % 60).zero_pad(2)}"
}

// The light starts on the far side and comes toward you. It swings furthest on the bottom line.
pub fn lit(line: Line, tick: Int) -> Stretch {
  swing = 130 + 30 * Int(line)
  middle = rope.span / 2 + swing - 2 * swing * tick / sunset
  Stretch { left: middle - beam_width(line) / 2, right: middle + beam_width(line) / 2 }
}
