// The day that's being played, and the clock that drives it.
import ./notices
import ./rules/day { Day, Touch }
import ./rules/drying { Exposure }
import ./rules/garment { Garment, Hanging }
import ./rules/neighbor { Neighbor }
import ./rules/rope { Direction, Line }
import ./rules/score { Score }
import ./rules/showcase
import ./rules/week { Weekday }
import ./saved

// A garment that you choose is reeled this far in a second.
const reeling_speed = 900.0

// A hidden tab gets no frames, so any longer gap between two of them counts as this many seconds.
const longest_frame = 0.25

// The courtyard stays up this long after the day is over, so that its last moment is seen.
const lingering_ticks = 20.0

const morning_view = showcase.full_lines()

pub type Phase = morning | working | paused | evening

pub var phase = Phase.morning
pub var weekday = Weekday.monday
pub var today = morning_view

// The time in ticks, with the fraction that lets things move smoothly between them.
pub var now = 0.0

pub live at_hand = @today.at_hand()
pub live gust = @today.yard.gust()
pub live missing_pins = @today.yard.garments.sum(it => @today.yard.missing_pins(it))
live loads = Line.all.map(line => @today.yard.load(line))
pub live drips = drying.drips(@today.yard.garments)

// The lines can be played with in the morning too, though the clock stands still.
pub live can_work = @phase is :morning | :working and not @today.is_over()

// The page can be closed at any moment, so a day that's over never has stars still to be saved.
tested claim if @phase != :morning and @today.is_over() {
  saved.stars(@weekday) >= Score.of(@today).stars()
}

// The morning's stronger lines never get into a washday.
tested claim @phase == :morning or Line.all.all(line => @today.yard.load(line) <= 7)

pub fn load(line: Line) -> Int { @loads[Int(line)] }

pub fn exposure(item: Garment, hanging: Hanging) -> Exposure {
  drying.exposure(item.kind, hanging, @drips, @today.yard.tick)
}

pub fn seconds_until(tick: Int) -> Int {
  (F64(tick - @today.yard.tick) / saved.pace.ticks_a_second).ceil().to_int_clamped()
}

pub fn begin(chosen: Weekday) {
  @weekday = chosen
  @today = Day(chosen.plan())
  @now = 0.0
  @phase = :working
}

pub fn leave() {
  @today = morning_view
  @phase = :morning
}

pub fn pause() {
  if @phase == :working and not @today.is_over() { @phase = :paused }
}

pub fn resume() {
  if @phase == :paused { @phase = :working }
}

pub fn choose(id: Int) {
  if @can_work {
    @today.choose(id) catch refusal { notices.explain(refusal) }
  }
}

pub fn hang_next(owner: Neighbor?) {
  if @can_work {
    @today.hang_next(owner) catch refusal { notices.explain(refusal) }
  }
}

pub fn go_to(line: Line) {
  if @can_work { @today.go_to(line) }
}

pub fn pull(distance: Int) {
  if @can_work { @today.pull(distance) }
}

pub fn touch(how: Touch) {
  if @can_work { @today.touch(how) }
}

pub fn move(direction: Direction) {
  if @can_work {
    @today.move(direction) catch refusal { notices.explain(refusal) }
  }
}

task pause_when_away {
  loop {
    await Window.wait_for(["blur"])
    pause()
  }
}

task keep_time {
  run while @phase is :morning | :working

  var last_frame = await Window.next_frame()
  loop {
    frame = await Window.next_frame()
    seconds = min((frame - last_frame) / 1000.0, longest_frame)
    last_frame = frame
    @today.continue_errand((seconds * reeling_speed).ceil().to_int_clamped(0, rope.length))
    if @phase == :working { pass(seconds) }
  }
}

fn pass(seconds: F64) {
  @now += seconds * saved.pace.ticks_a_second
  for _ in @today.yard.tick..@now.floor().to_int_clamped() { @today.advance() }
  if @today.is_over() and @now >= F64(@today.yard.tick) + lingering_ticks { @phase = :evening }
}

// A garment that's still being reeled in at sunset can earn another star.
task save_stars {
  run while @phase == :working and @today.is_over()
  restart on Score.of(@today).stars()

  saved.record(@weekday, Score.of(@today).stars())
}
