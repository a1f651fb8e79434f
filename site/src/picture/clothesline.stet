// One loop of rope on its two pulleys, with all that hangs on it.
import ../game
import ../rules/rope { Line }
import ./laundry { Hung }
import ./layout { pulley_radius, x_of, y_of }

const near_axle = x_of(0) + pulley_radius
const far_axle = x_of(rope.span) - pulley_radius

pub view Clothesline(line: Line) {
  live reeled = game.today.distance_reeled(line)

  <g id="line-{line.name}" class.current={game.today.line == line}>
    // The pulleys go behind both strands, so that they hide no tag or badge.
    <Pulley x={near_axle} y={y_of(line)} to_wall={-44.0} reeled={@reeled}/>
    <Pulley x={far_axle} y={y_of(line)} to_wall={44.0} reeled={@reeled}/>
    <Strand line={line} is_in_front={false} reeled={@reeled}/>
    <Strand line={line} is_in_front={true} reeled={@reeled}/>
  </g>
}

view Strand(line: Line, is_in_front: Bool, reeled: Int) {
  live y = y_of(line) + if is_in_front { pulley_radius } else { -pulley_radius }
  live sag = layout.sag(is_in_front, game.load(line))
  live curve = "M{near_axle} {@y}Q{layout.width / 2.0} {@y + 2.0 * @sag} {far_axle} {@y}"

  <path class="rope" d={@curve}/>
  <path class="twist" d={@curve} stroke-dashoffset={if is_in_front { -reeled } else { reeled }}/>
  for id, item in game.today.yard.garments key id {
    hanging = item.hanging() else continue
    if hanging.line == line and rope.is_in_front(hanging.position) == is_in_front {
      <Hung id={id} item={item} hanging={hanging}/>
    }
  }
}

view Pulley(x: F64, y: F64, to_wall: F64, reeled: Int) {
  <g transform="translate({x} {y})">
    <circle class="rope" r={pulley_radius}/>
    <circle class="wheel" r={pulley_radius - 3.0}/>
    <path
      class="wheel"
      d="M-16 0h32M-8-14l16 28M8-14l-16 28"
      transform="rotate({-(F64(reeled) / pulley_radius).to_degrees()})"
    />
    <path class="bracket" d="M0 0H{to_wall}m0-9v18"/>
    <circle class="axle" r="4.5"/>
  </g>
}
