// A garment on a line, with its pins and its markers, and the water that drips from it.
import ../game
import ../rules/drying { Drip }
import ../rules/garment { Garment, Hanging, Kind }
import ../rules/rope
import ./cloth { Cloth }
import ./dragging
import ./gusts
import ./layout { halo_above, halo_below, rope_y, x_of }
import ./markers { Badge, Tag }

// The back strand is further away, so what hangs there is drawn a little shorter.
fn perspective(hanging: Hanging) -> F64 {
  if rope.is_in_front(hanging.position) { 1.0 } else { 0.9 }
}

pub view Hung(id: Int, item: Garment, hanging: Hanging) {
  live stretch = rope.covered(hanging.position, item.kind.width)
  live width = F64(@stretch.right - @stretch.left)
  live y = rope_y(hanging.line, hanging.position, game.load(hanging.line)).round_to(1)
  live exposed = game.exposure(item, hanging)
  live missing = game.today.yard.missing_pins(item)
  live spots = markers.place(item.kind, hanging.position, game.load(hanging.line), @missing > 0)

  <g
    id="hung-{id}"
    class="hung exposed-{@exposed.name}"
    class.in-hand={game.at_hand == id}
    transform="translate({x_of(@stretch.middle())} {@y})"
    on.pointerdown={dragging.touch_garment(id)}
  >
    height = cloth.height(item.kind)
    <g transform="skewY({slope(hanging)})">
      <rect
        class="halo"
        x={-@width / 2.0}
        y={-halo_above}
        width={@width}
        height={halo_above + height + halo_below}
        rx="12"
      />
      <Pinned
        item={item}
        hanging={hanging}
        squeeze={@width / F64(item.kind.width)}
        missing={@missing}
      />
    </g>
    if game.phase != :morning {
      <Badge damp={item.percent_damp()} exposed={@exposed} spot={@spots.badge}/>
    }
    if @missing > 0 { <Tag missing={@missing} spot={@spots.tag}/> }
  </g>
}

// The pins that are missing are drawn in red, where they would go.
view Pinned(item: Garment, hanging: Hanging, squeeze: F64, missing: Int) {
  live flap = gusts.flap(hanging)
  live places = hanging.pins + missing

  <g transform="skewX({-@flap}) scale({squeeze} {perspective(hanging) * @flap.to_radians().cos()})">
    <g class="swaying" style.animation-duration="{cloth.height(item.kind) * 25.0}ms">
      <Cloth kind={item.kind} owner={item.owner} damp={item.percent_damp()}/>
    </g>
  </g>
  for pin in 0..@places {
    <Pin x={pin_x(item.kind, pin, @places) * squeeze} is_missing={pin >= hanging.pins}/>
  }
}

// The angle of the rope's sag, in degrees.
fn slope(hanging: Hanging) -> F64 {
  from_middle = 1.0 - 2.0 * F64(rope.across(hanging.position)) / F64(rope.span)
  sag = layout.sag(rope.is_in_front(hanging.position), game.load(hanging.line))
  rise = 4.0 * sag * from_middle / F64(rope.span)
  rise.to_degrees().round_to(1)
}

fn pin_x(kind: Kind, pin: Int, pins: Int) -> F64 {
  spread = match kind {
    :sock => 5.0
    :sheet => 46.0
    else => 14.0
  }

  if pins == 1 { 0.0 } else { spread * (2.0 * F64(pin) / F64(pins - 1) - 1.0) }
}

pub view Pin(x: F64, is_missing: Bool = false) {
  <path
    class={if is_missing { "missing-pin" } else { "pin" }}
    d="M{x - 3.5} -11h2.5l1 5l1-5h2.5l-1 9l0.5 11h-6l0.5-11zm1 9h5"
  />
}

pub view Trickle(drip: Drip) {
  source = game.today.yard.garments[drip.source]
  hanging = source.hanging() else return
  top = rope_y(hanging.line, hanging.position, game.load(hanging.line))
    + cloth.height(source.kind) * perspective(hanging)
  bottom = drip.lands_on.map(line => layout.y_of(line) + 56.0) else layout.ground

  <line class="trickle" x1={x_of(drip.x)} x2={x_of(drip.x)} y1={top} y2={bottom}/>
}
