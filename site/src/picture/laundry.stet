// A garment on a line, with its pins and the badge that says how it's drying.
import ../game
import ../rules/drying { Drip, Exposure }
import ../rules/garment { Garment, Hanging, Kind }
import ../rules/rope
import ./cloth { Cloth }
import ./dragging
import ./gusts
import ./markers { Spot }
import ./layout { rope_y, x_of }

// The back strand is further away, so what hangs there is drawn a little shorter.
fn perspective(hanging: Hanging) -> F64 {
  if rope.is_in_front(hanging.position) { 1.0 } else { 0.9 }
}

pub view Hung(id: Int, item: Garment, hanging: Hanging) {
  live stretch = rope.covered(hanging.position, item.kind.width)
  live width = F64(@stretch.right - @stretch.left)
  live y = rope_y(hanging.line, hanging.position, game.load(hanging.line)).round_to(1)
  live exposed = game.exposure(item, hanging)
  live missing = game.today.yard.missing_pins(item)
  live spots = markers.place(item.kind, hanging.position, game.load(hanging.line), @missing > 0)

  <g
    id="hung-{id}"
    class="hung exposed-{@exposed.name}"
    class.in-hand={game.at_hand == id}
    transform="translate({x_of(@stretch.middle())} {@y})"
    on.pointerdown={dragging.touch_garment(id)}
  >
    height = cloth.height(item.kind)
    <g transform="skewY({slope(hanging)})">
      <rect class="halo" x={-@width / 2.0} y="-16" width={@width} height={height + 24.0} rx="12"/>
      <Pinned
        item={item}
        hanging={hanging}
        squeeze={@width / F64(item.kind.width)}
        missing={@missing}
      />
    </g>
    if game.phase != :morning {
      <g transform="translate({@spots.badge.x} {@spots.badge.y})">
        <Badge damp={item.percent_damp()} exposed={@exposed}/>
      </g>
    }
    if @missing > 0 { <Tag missing={@missing} spot={@spots.tag}/> }
  </g>
}

// The pins that are missing are drawn in red, where they would go.
view Pinned(item: Garment, hanging: Hanging, squeeze: F64, missing: Int) {
  live flap = gusts.flap(hanging)
  live places = hanging.pins + missing

  <g transform="skewX({-@flap}) scale({squeeze} {perspective(hanging) * @flap.to_radians().cos()})">
    <g class="swaying" style.animation-duration="{cloth.height(item.kind) * 25.0}ms">
      <Cloth kind={item.kind} owner={item.owner} damp={item.percent_damp()}/>
    </g>
  </g>
  for pin in 0..@places {
    <Pin x={pin_x(item.kind, pin, @places) * squeeze} is_missing={pin >= hanging.pins}/>
  }
}

// The angle of the rope's sag, in degrees.
fn slope(hanging: Hanging) -> F64 {
  from_middle = 1.0 - 2.0 * F64(rope.across(hanging.position)) / F64(rope.span)
  sag = layout.sag(rope.is_in_front(hanging.position), game.load(hanging.line))
  rise = 4.0 * sag * from_middle / F64(rope.span)
  rise.to_degrees().round_to(1)
}

fn pin_x(kind: Kind, pin: Int, pins: Int) -> F64 {
  spread = match kind {
    :sock => 5.0
    :sheet => 46.0
    else => 14.0
  }

  if pins == 1 { 0.0 } else { spread * (2.0 * F64(pin) / F64(pins - 1) - 1.0) }
}

pub view Pin(x: F64, is_missing: Bool = false) {
  <path
    class={if is_missing { "missing-pin" } else { "pin" }}
    d="M{x - 3.5} -11h2.5l1 5l1-5h2.5l-1 9l0.5 11h-6l0.5-11zm1 9h5"
  />
}

view Tag(missing: Int, spot: Spot) {
  <g class="tag" transform="translate({spot.x} {spot.y})">
    <rect x="-13" y="-10.5" width="26" height="21" rx="8"/><text y="5.5">"+{missing}"</text>
  </g>
}

view Badge(damp: Int, exposed: Exposure) {
  if damp == 0 {
    <g class="dry"><circle r="13"/><path d="M-6 0l4 5l8-9"/></g>
  } else {
    <circle class="dial" r="13"/>
    <circle class="progress" r="11" pathLength="100" stroke-dasharray="{100 - damp} 100"/>
    <path class="symbol" d={symbol(exposed)}/>
  }
}

table symbol(exposed: Exposure) -> Str {
  :sun   => "M-3 0a3 3 0 0 1 6 0a3 3 0 0 1-6 0M0-7v1M0 7v-1M-7 0h1M7 0h-1M-5-5l1 1M5 5l-1-1M-5 5l1-1M5-5l-1 1"
  :shade => "M-4 3a2.5 2.5 0 0 1 0-5a3.6 3.6 0 0 1 7 0a2.5 2.5 0 0 1 1 5z"
  :drip  => "M0-6q4 5 4 7.5a4 4 0 0 1-8 0q0-2.5 4-7.5z"
}

pub view Trickle(drip: Drip) {
  source = game.today.yard.garments[drip.source]
  hanging = source.hanging() else return
  top = rope_y(hanging.line, hanging.position, game.load(hanging.line))
    + cloth.height(source.kind) * perspective(hanging)
  bottom = drip.lands_on.map(line => layout.y_of(line) + 56.0) else layout.ground

  <line class="trickle" x1={x_of(drip.x)} x2={x_of(drip.x)} y1={top} y2={bottom}/>
}
