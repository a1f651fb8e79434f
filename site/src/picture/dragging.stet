// The pointer in the courtyard. A drag reels a line, and a press that stays put chooses a garment.
// A finger or a pen may be scrolling the page, so it changes nothing until that's ruled out.
import ../game
import ../rules/rope { Line }
import ./layout

// A pointer may wander this many pixels and still be making a click.
const click_slack = 6.0

// By the time that a finger has gone this many pixels, the browser has decided whether to scroll.
const scroll_slack = 16.0

data Grab {
  pointer: Int,
  line: Line,
  is_in_front: Bool,
  garment: Int?,
  start_x: F64,
  start_y: F64,
  // How far the line has been reeled by this drag. It's none while this could still be a click.
  pulled: Int? = none,
}

var grab: Grab? = none

pub live is_dragging = @grab is some(held) and held.pulled is not none

// The garment under a new press. It hears the press first, which then bubbles up to `press`.
var touched: Int? = none

// A dialog that opens in the middle of a drag may keep the release from being heard.
task let_go {
  restart on game.phase

  @grab = none
}

pub fn touch_garment(id: Int) { @touched = id }

pub fn press(event: PointerEvent) {
  garment = @touched.take()
  is_second_finger = @grab is some(held) and held.pointer != event.id
  if event.button != 0 or is_second_finger { return }

  (line, is_in_front) = strand_of(garment) else layout.strand_at(event.y * scale(event))
  @grab = Grab {
    pointer: event.id,
    line,
    is_in_front,
    garment,
    start_x: event.x,
    start_y: event.client_y,
  }

  if not can_scroll(event) { game.go_to(line) }
}

fn can_scroll(event: PointerEvent) -> Bool { event.touch or event.pen }

fn strand_of(garment: Int?) -> (Line, Bool)? {
  hanging = try game.today.yard.garments[try garment].hanging()
  (hanging.line, rope.is_in_front(hanging.position))
}

pub fn slide(event: PointerEvent) {
  held = @grab else return
  if event.id != held.pointer { return }

  // The browser scrolls if a finger has gone further up or down than it has sideways.
  upright = (event.client_y - held.start_y).abs()
  slack = if can_scroll(event) { max(scroll_slack, upright) } else { click_slack }
  if held.pulled is not none or (event.x - held.start_x).abs() > slack { reel(held, event) }
}

// Whichever strand is held follows the pointer, so the other one runs the opposite way.
fn reel(held: Grab, event: PointerEvent) {
  across = ((event.x - held.start_x) * scale(event)).round().to_int_clamped()
  pulled = if held.is_in_front { across } else { -across }
  game.go_to(held.line)
  game.pull(pulled - (held.pulled else 0))
  @grab = Grab { ..held, pulled }
}

// A press that has scrolled the page is canceled, and never gets here.
pub fn release(event: PointerEvent) {
  held = @grab else return
  if event.id != held.pointer { return }

  if held.pulled is none {
    // A finger's drag can be too short to have been told from a scroll until now.
    if (event.x - held.start_x).abs() > click_slack { reel(held, event) } else { click(held) }
  }

  @grab = none
}

fn click(held: Grab) {
  game.go_to(held.line)
  if held.garment is some(id) { game.choose(id) }
}

pub fn cancel(event: PointerEvent) {
  if @grab?.pointer == event.id { @grab = none }
}

fn scale(event: PointerEvent) -> F64 { layout.width / event.width }
