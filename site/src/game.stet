// The day that's being played, and the clock that drives it.
import ./rules/day { Day, Touch }
import ./rules/drying { Exposure }
import ./rules/garment { Garment, Hanging }
import ./rules/neighbor { Neighbor }
import ./rules/rope { Line }
import ./rules/week { Weekday }

pub const ticks_a_second = 10.0

// A garment that you choose is reeled this far in a second.
const reeling_speed = 900.0

// A hidden tab gets no frames, so any longer gap between two of them counts as this many seconds.
const longest_frame = 0.25

pub var weekday = Weekday.monday
pub var today = Day(Weekday.monday.plan())

// The time in ticks, with the fraction that lets things move smoothly between them.
pub var now = 0.0

pub live at_hand = @today.at_hand()
pub live gust = @today.yard.gust()
pub live missing_pins = @today.yard.garments.sum(it => @today.yard.missing_pins(it))
pub live drips = drying.drips(@today.yard.garments)

pub fn exposure(item: Garment, hanging: Hanging) -> Exposure {
  drying.exposure(item.kind, hanging, @drips, @today.yard.tick)
}

pub fn seconds_until(tick: Int) -> Int {
  (F64(tick - @today.yard.tick) / ticks_a_second).ceil().to_int_clamped()
}

pub fn choose(id: Int) { @today.choose(id) }
pub fn hang_next(owner: Neighbor?) { @today.hang_next(owner) }
pub fn go_to(line: Line) { @today.go_to(line) }
pub fn pull(distance: Int) { @today.pull(distance) }
pub fn touch(how: Touch) { @today.touch(how) }

task keep_time {
  var last_frame = await Window.next_frame()
  loop {
    frame = await Window.next_frame()
    pass(min((frame - last_frame) / 1000.0, longest_frame))
    last_frame = frame
  }
}

fn pass(seconds: F64) {
  @today.continue_errand((seconds * reeling_speed).ceil().to_int_clamped(0, 1000))
  @now += seconds * ticks_a_second
  for _ in @today.yard.tick..@now.floor().to_int_clamped() { @today.advance() }
}
