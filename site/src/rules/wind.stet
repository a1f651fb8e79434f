// Gusts, which cross the courtyard from the far side toward you, and what it takes to resist them.
import ./garment { Kind }
import ./rope { Line }

pub table Force | label: Str {
  calm          | "Calm"
  breeze        | "Breeze"
  gust          | "Gust"
  squall        | "Squall"
  gale          | "Gale"
}

pub const grip_per_pin = 10

// A gust is seen this many ticks before it reaches the far pulleys.
pub const warning = 160

// It moves this far in a tick, and is this long from its front to its tail.
pub const speed = 10
pub const length = 200

pub fn pull(kind: Kind, force: Force) -> Int { Int(force) * kind.sail }

pub fn grip(pins: Int) -> Int { pins * grip_per_pin }

// The fewest pins that hold.
pub fn pins_needed(kind: Kind, force: Force) -> Int {
  claim grip(result) >= pull(kind, force) > grip(result) - grip_per_pin
  claim 0 <= result <= garment.most_pins

  (pull(kind, force) + grip_per_pin - 1) / grip_per_pin
}

// A gust has its own force on each line. Its front is at the far pulleys at the tick `arrives`.
pub data Gust { arrives: Int, top: Force = :calm, middle: Force = :calm, bottom: Force = :calm }

pub fn Gust.force_on(self, line: Line) -> Force {
  match line {
    :top => @top
    :middle => @middle
    :bottom => @bottom
  }
}

pub fn Gust.front(self, tick: Int) -> Int { rope.span - (tick - @arrives) * speed }

pub fn Gust.force_at(self, line: Line, x: Int, tick: Int) -> Force {
  if @front(tick) <= x <= @front(tick) + length { @force_on(line) } else { :calm }
}

// The gust that's on its way or blowing through. There's no other wind.
pub fn in_sight(gusts: [Gust], tick: Int) -> Gust? {
  gusts.first_where(gust => tick >= gust.arrives - warning and gust.front(tick) + length >= 0)
}
