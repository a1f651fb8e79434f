// The windows on both sides of the courtyard, and who is at them.
import ../game
import ../rules/basket { Basket }
import ../rules/neighbor { Neighbor }
import ../rules/rope { Line }
import ../rules/yard { Yard }
import ./layout { sill_height, window_height }
import ./people { Hamper, Mood, Portrait, You }

pub view YourWindow(line: Line) {
  <g transform="translate(74 {layout.y_of(line) + 52.0})">
    <path class="room" class.lit={game.today.line == line} d="M-40 0v-66a40 40 0 0 1 80 0V0z"/>
    if game.today.line == line {
      <You
        mood={if game.missing_pins > 0 { :sorry } else { :hopeful }}
        reeled={game.today.distance_reeled(line)}
      />
    } else {
      <path class="glazing" d="M0 0v-106M-40-62h80"/>
    }
    <rect class="sill" x="-48" width="96" height="9" rx="2"/>
  </g>
}

// This goes above your window, since a gust blows laundry over the wall below it. A press on it
// mustn't grab the line above, which is the nearer one.
pub view LoadPlaque(line: Line) {
  live load = game.load(line)

  <g
    id="load-{line.name}"
    class="load"
    class.full={@load == game.today.yard.strength}
    role="presentation"
    transform="translate(74 {layout.y_of(line) - 62.0})"
    on.pointerdown={event.stop_propagation()}
    on.click={game.go_to(line)}
  >
    <rect x="-58" y="-22" width="116" height="44" rx="10"/>
    <text y="12.5">"{@load} of {game.today.yard.strength}"</text>
  </g>
}

pub view NeighborsWindow(owner: Neighbor) {
  live basket = game.today.baskets.first_where(it => {
    it.owner == owner and it.status(game.today.yard) != :expected
  })

  <g id="window-{owner.name}" transform="translate({layout.neighbors_x} {layout.sill_y(owner)})">
    <rect class="room lit" x="-38" y={-window_height} width="76" height={window_height}/>
    <rect class="sill" x="-46" width="92" height={sill_height} rx="2"/>
    if @basket is some(basket) {
      <Shutter x={-56} width={16}/>
      <Shutter x={40} width={16}/>
      <Caller basket={basket}/>
    } else {
      <Shutter x={-36} width={36}/>
      <Shutter x={0} width={36}/>
    }
  </g>
}

view Shutter(x: Int, width: Int) {
  <rect class="shutter" x={x} y={2 - window_height} width={width} height={window_height - 3}/>
  <path
    class="slats"
    d="M{x + width / 2} {9 - window_height}v{window_height - 14}"
    stroke-width={width - 8}
  />
}

// A click on a neighbor takes the next wet garment from them, as its button in their card
// would. It mustn't also grab a line.
view Caller(basket: Basket) {
  live layers = basket.garments(game.today.yard).count(it => it.place is :basket | :folded(_))

  <g
    class="caller"
    role="presentation"
    on.pointerdown={event.stop_propagation()}
    on.click={game.hang_next(basket.owner)}
  >
    <g transform="translate(9 0)">
      <Portrait owner={basket.owner} mood={mood(basket, game.today.yard)}/>
    </g>
    <g transform="translate(-27 -1) scale(0.85)"><Hamper owner={basket.owner} layers={@layers}/></g>
  </g>
}

fn mood(basket: Basket, laundry: Yard) -> Mood {
  if basket.status(laundry) is :complete(_) { return :delighted }
  if basket.garments(laundry).any(it => it.is_lost()) { return :sorry }
  if basket.is_late_at(laundry.tick) { :impatient } else { :hopeful }
}
