// Gusts, which cross the courtyard from the far side toward you, and what it takes to resist them.
import ./garment { Kind }
import ./rope { Line, Position }

pub table Force | label: Str {
  calm          | "Calm"
  breeze        | "Breeze"
  gust          | "Gust"
  squall        | "Squall"
  gale          | "Gale"
}

pub const grip_per_pin = 10

// A gust is seen this many ticks before it reaches the far pulleys.
pub const warning = 160

// It moves this far in a tick, and is this long from its front to its tail.
pub const speed = 10
pub const length = 200

// This many ticks after it arrives, its tail is at your pulleys.
const crossing = (rope.span + length) / speed

pub fn pull(kind: Kind, force: Force) -> Int { Int(force) * kind.sail }

pub fn grip(pins: Int) -> Int { pins * grip_per_pin }

// The fewest pins that hold.
pub fn pins_needed(kind: Kind, force: Force) -> Int {
  claim grip(result) >= pull(kind, force) > grip(result) - grip_per_pin
  claim 0 <= result <= garment.most_pins

  (pull(kind, force) + grip_per_pin - 1) / grip_per_pin
}

// A gust has its own force on each line. Its front is at the far pulleys at the tick `arrives`.
pub data Gust { arrives: Int, top: Force = :calm, middle: Force = :calm, bottom: Force = :calm }

// A day's gusts. Each has passed before the next one is seen, so none can hide another's warning.
pub type Gusts = List<Gust>
  where every later in 0..it.size {
    every earlier in 0..later { it[earlier].arrives + crossing < it[later].arrives - warning }
  }

pub fn Gust.force_on(self, line: Line) -> Force {
  claim result == [@top, @middle, @bottom][Int(line)]

  match line {
    :top => @top
    :middle => @middle
    :bottom => @bottom
  }
}

pub fn Gust.front(self, tick: Int) -> Int { rope.span - (tick - @arrives) * speed }

pub fn Gust.force_at(self, line: Line, x: Int, tick: Int) -> Force {
  if @front(tick) <= x <= @front(tick) + length { @force_on(line) } else { :calm }
}

// Whether a gust is blowing on a spot of a loop. Both strands are out in the open, so all that
// counts is how far that spot is from the far pulley.
pub spec fn blows_on(gust: Gust, position: Position, tick: Int) -> Bool {
  traveled = (tick - gust.arrives) * speed
  traveled - length <= max(rope.span - position, position - rope.span) <= traveled
}

// Whether a gust's front has come to the far pulleys, and its tail hasn't yet passed yours.
pub spec fn is_on_the_lines(gust: Gust, tick: Int) -> Bool {
  0 <= (tick - gust.arrives) * speed <= rope.span + length
}

// The gust that's on its way or blowing through. There's no other wind.
pub fn in_sight(gusts: [Gust], tick: Int) -> Gust? {
  gusts.first_where(gust => tick >= gust.arrives - warning and gust.front(tick) + length >= 0)
}
