// Your window, the garment that's in front of it, and your bag of pins.
import icons { Icon }
import ../game
import ../picture/cloth { Swatch }
import ../picture/laundry { Pin }
import ../rules/garment { Garment, most_pins }
import ../rules/rope { Direction, Line }

pub view Hands() {
  live held = game.at_hand.map(id => game.today.yard.garments[id])
  live pins = @held?.pins() else 0
  live can_pin = @held is not none and @pins < most_pins and game.today.yard.spare_pins > 0
  live can_unpin = @pins > 0 and not game.today.needs_every_pin()

  <section class="paper hands" aria-label="Your window">
    <div class="segmented" role="group" aria-label="Line">
      for line in Line.all {
        <button
          aria-pressed={game.today.line == line}
          aria-description="Carries {game.load(line)} of {game.today.yard.strength}"
          on.click={game.go_to(line)}
        >
          {line.label}
        </button>
      }
    </div>
    <div class="at-hand">
      if @held is some(item) { <AtHand item={item}/> } else { <p>"Nothing is within reach."</p> }
    </div>
    <div class="touches">
      <div class="pinning">
        <button
          aria-label="Remove a pin"
          disabled={not @can_unpin}
          on.click={game.touch(:remove_pin)}
        >
          <Icon name={icons.minus}/>"Pin"
        </button>
        <button aria-label="Add a pin" disabled={not @can_pin} on.click={game.touch(:add_pin)}>
          <Icon name={icons.plus}/>"Pin"
        </button>
      </div>
      <div class="taking-off">
        <button
          class.primary={@held?.is_dry() == true}
          disabled={@held is none}
          on.click={game.touch(:take_in)}
        >
          "Take in"
        </button>
        <MoveButton direction={:up}/>
        <MoveButton direction={:down}/>
      </div>
    </div>
    <PinBag spare={game.today.yard.spare_pins}/>
  </section>
}

view MoveButton(direction: Direction) {
  <button
    aria-label="Move {direction.name}"
    data-tip="Move {direction.name}"
    data-tip-keys={if direction == :up { "Shift+↑" } else { "Shift+↓" }}
    disabled={game.at_hand is none or game.today.line.next(direction) is none}
    on.click={game.move(direction)}
  >
    <Icon name={if direction == :up { icons.arrow_up_to_line } else { icons.arrow_down_to_line }}/>
  </button>
}

view AtHand(item: Garment) {
  <div class="picture">
    <Swatch kind={item.kind} owner={item.owner} damp={item.percent_damp()}/>
  </div>
  <div class="words">
    <strong>{item.title()}</strong>
    if item.hanging() is some(hanging) {
      dryness = "{100 - item.percent_damp()}% dry"
      <p>
        "{dryness}, {game.exposure(item, hanging).label}, {item.pins().with_noun("pin", "pins")}"
      </p>
    }
  </div>
}

view PinBag(spare: Int) {
  <div class="pin-bag" class.used-up={spare == 0}>
    <svg viewBox="0 -13 126 24" aria-hidden="true">
      <path class="string" d="M0 0H126"/>
      for pin in 0..spare { <Pin x={8.0 + 10.0 * F64(pin)}/> }
    </svg>
    <strong>{spare.with_noun("spare pin", "spare pins")}</strong>
  </div>
}
