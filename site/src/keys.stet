// Playing by the keyboard.
import widgets/shortcuts { Command }
import ./game
import ./rules/day { Touch }
import ./rules/rope { Direction }

// A press of an arrow key reels by less than a sock's width, so it can't skip past one.
const arrow_pull = 24

// What a key asks for.
pub type Request = climb(Direction) | pull(Int) | hang_next | touch(Touch) | move(Direction) | pause

pub const commands: List<Command<Request>> = [
  Command { id: :climb(:up), label: "Go up a line", keys: "up" },
  Command { id: :climb(:down), label: "Go down a line", keys: "down" },
  Command { id: :pull(-arrow_pull), label: "Reel in", keys: "left" },
  Command { id: :pull(arrow_pull), label: "Reel out", keys: "right" },
  Command { id: :hang_next, label: "Hang the next garment", keys: "w" },
  Command { id: :touch(:take_in), label: "Take in", keys: "s" },
  Command { id: :move(:up), label: "Move up", keys: "shift+up" },
  Command { id: :move(:down), label: "Move down", keys: "shift+down" },
  Command { id: :touch(:remove_pin), label: "Remove a pin", keys: "a" },
  Command { id: :touch(:add_pin), label: "Add a pin", keys: "d" },
  Command { id: :pause, label: "Pause", keys: "p" },
]

var listener = shortcuts.Listener()

// During a break, the other keys are left to the browser, which scrolls the help with them.
live offered = commands.filter(it => game.phase != :paused or it.id == :pause)

pub fn press(event: KeyEvent) {
  request = @listener.press(event, @offered) else return
  match request {
    :climb(direction) => if game.today.line.next(direction) is some(line) { game.go_to(line) }
    :pull(distance) => game.pull(distance)
    :hang_next => game.hang_next(none)
    :touch(touch) => game.touch(touch)
    :move(direction) => game.move(direction)
    :pause if event.repeat => return
    :pause => if game.phase == :paused { game.resume() } else { game.pause() }
  }
}
