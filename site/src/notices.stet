// Every notice that the game shows, and its words.
import widgets/toasts
import ./rules/garment { Kind }
import ./rules/news { News }
import ./rules/refusal { Refusal, TooFewPins, TooHeavy, TooWindy }

const duration = 3s

// Most news has only a sound.
pub fn tell(happening: News) {
  match happening {
    :arrived(owner) => toasts.show("{owner.title} has a basket for you.", duration: duration)
    :returned(owner) =>
      toasts.show("{owner.title}’s basket is done!", kind: :success, duration: duration)
    :refused(shortage) => explain(:too_few_pins(shortage))
    else => return
  }
}

pub fn explain(refusal: Refusal) { toasts.show(reason(refusal), duration: duration) }

fn reason(refusal: Refusal) -> Text {
  match refusal {
    :too_heavy(TooHeavy { line, kind, weight, spare }) => {
      weighs = verb(kind, "weighs", "weigh")
      more = if spare == 0 { "no more" } else { "{spare} more" }
      "The {kind.name} {weighs} {weight}, and the {line.name} line can take {more}."
    }
    :too_few_pins(TooFewPins { kind, needed, spare }) => {
      are = if spare == 1 { "is" } else { "are" }
      "The {needs(kind, needed)} in this wind, and {spare} {are} spare."
    }
    :too_windy(TooWindy { line, kind, needed, pins }) => {
      has = verb(kind, "has", "have")
      how_many = if pins == 0 { "none" } else { "{pins}" }
      "The {needs(kind, needed)} in the {line.name} line’s wind, and {has} {how_many}."
    }
    :no_room(line, kind) => "The {line.name} line has no room for the {kind.name}."
  }
}

fn needs(kind: Kind, pins: Int) -> Text {
  "{kind.name} {verb(kind, "needs", "need")} {pins.with_noun("pin", "pins")}"
}

fn verb(subject: Kind, singular: Str, plural: Str) -> Str {
  if subject.is_a_pair() { plural } else { singular }
}
