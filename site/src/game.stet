// The day that's being played, and the clock that drives it.
import ./rules/day { Day }
import ./rules/week { Weekday }

const ticks_a_second = 10.0

// A hidden tab gets no frames, so any longer gap between two of them counts as this many seconds.
const longest_frame = 0.25

pub var weekday = Weekday.monday
pub var today = Day(Weekday.monday.plan())

// The time in ticks, with the fraction that lets things move smoothly between them.
pub var now = 0.0

task keep_time {
  var last_frame = await Window.next_frame()
  loop {
    frame = await Window.next_frame()
    pass(min((frame - last_frame) / 1000.0, longest_frame))
    last_frame = frame
  }
}

fn pass(seconds: F64) {
  @now += seconds * ticks_a_second
  for _ in @today.yard.tick..@now.floor().to_int_clamped() { @today.advance() }
}
