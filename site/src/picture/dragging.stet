// The pointer in the courtyard. A drag reels a line, and a press that stays put chooses a garment.
import ../game
import ../rules/rope { Line }
import ./layout

// A pointer may wander this many pixels and still be making a click.
const click_slack = 6.0

data Grab {
  pointer: Int,
  line: Line,
  is_in_front: Bool,
  garment: Int?,
  start_x: F64,
  // How far the line has been reeled by this drag. It's none while this could still be a click.
  pulled: Int? = none,
}

var grab: Grab? = none

pub live is_dragging = @grab is some(held) and held.pulled is not none

// The garment under a new press. It hears the press first, which then bubbles up to `press`.
var touched: Int? = none

// A dialog that opens in the middle of a drag may keep the release from being heard.
task let_go {
  restart on game.phase

  @grab = none
}

pub fn touch_garment(id: Int) { @touched = id }

pub fn press(event: PointerEvent) {
  garment = @touched.take()
  is_second_finger = @grab is some(held) and held.pointer != event.id
  if event.button != 0 or is_second_finger { return }

  (line, is_in_front) = strand_of(garment) else layout.strand_at(event.y * scale(event))
  @grab = Grab { pointer: event.id, line, is_in_front, garment, start_x: event.x }
  game.go_to(line)
}

fn strand_of(garment: Int?) -> (Line, Bool)? {
  hanging = try game.today.yard.garments[try garment].hanging()
  (hanging.line, rope.is_in_front(hanging.position))
}

// Whichever strand is held follows the pointer, so the other one runs the opposite way.
pub fn move(event: PointerEvent) {
  held = @grab else return
  moved = event.x - held.start_x
  if event.id != held.pointer or (held.pulled is none and moved.abs() <= click_slack) { return }

  across = (moved * scale(event)).round().to_int_clamped()
  pulled = if held.is_in_front { across } else { -across }
  game.go_to(held.line)
  game.pull(pulled - (held.pulled else 0))
  @grab = Grab { ..held, pulled }
}

pub fn release(event: PointerEvent) {
  held = @grab else return
  if event.id != held.pointer { return }
  @grab = none
  if held.pulled is none and held.garment is some(id) { game.choose(id) }
}

pub fn cancel(event: PointerEvent) {
  if @grab?.pointer == event.id { @grab = none }
}

fn scale(event: PointerEvent) -> F64 { layout.width / event.width }
