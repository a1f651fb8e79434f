// The reeling that a click sets going, which goes on until it arrives or the next order hurries it.
part of day

type Purpose = hang | take_in | look

// A line that's being reeled for you, with the distance still to go and what to do on arrival.
type Errand { line: Line, distance: Int, id: Int, purpose: Purpose }

// Reels for the errand, by no more than `most`.
pub fn Day.continue_errand(edit self, most: Size) {
  claim is_handiwork(old self, self, :nothing)
  claim every line: Line {
    due = to_go(old self, line)
    turned(old self, self, line) == max(-most, min(due, most))
      and to_go(self, line) == due - turned(old self, self, line)
  }

  // A garment that's refused when it gets to the window uses no pin, and the refusal is recorded.
  claim if old @errand is some(errand)
      and errand.purpose == :hang
      and @errand is none
      and refusal.too_few_pins(old @yard, (old @yard).garments[errand.id].kind, errand.line)
        is some(shortage) {
    @late_refusals == old @late_refusals + [shortage] and @yard.spare_pins == old @yard.spare_pins
  } else {
    @late_refusals == old @late_refusals
  }

  errand = @errand.take() else return
  step = errand.distance.clamp(-most, most)
  @reel(errand.line, step)
  if step != errand.distance {
    @errand = Errand { ..errand, distance: errand.distance - step }
  } else if errand.purpose == :hang {
    match refusal.too_few_pins(@yard, @yard.garments[errand.id].kind, errand.line) {
      some(shortage) => @late_refusals.push(shortage)
      none => @yard.hang(errand.id, errand.line)
    }
  } else if errand.purpose == :take_in and @yard.garments[errand.id].is_dry() {
    @yard.take_in(errand.id)
  }

  proof kinds_are_kept(old @yard.garments, @yard.garments)
}

// A new order hurries the last one to its end, so that quick clicks are never lost.
pub fn Day.finish_errand(edit self) {
  claim is_handiwork(old self, self, :nothing) and @errand is none
  claim every line: Line { turned(old self, self, line) == to_go(old self, line) }

  @continue_errand(rope.length)
}

// The day as your next order will find it.
pub fn Day.after_errand(take self) -> Day {
  @finish_errand()
  self
}
