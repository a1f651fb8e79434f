// The neighborhood at dusk, decorated with whatever blew away.
import ../rules/garment { Kind }
import ../rules/strays { Perch, Stray }
import ./cloth { Cloth }

// Each house has its left edge, its width and the height of its eaves.
const houses = [(20, 110, 235), (136, 96, 262), (392, 104, 284), (700, 112, 280), (1066, 120, 240)]

// This much of the wire is clear of the church and the town hall.
const clear_wire = 490.0
const room_to_swing = 20.0

pub view Skyline(strays: [Stray]) {
  <svg class="skyline" viewBox="0 0 1200 380" role="img" aria-label="The neighborhood at dusk">
    for star in 0..60 {
      <circle
        class="star"
        cx={star * star * 37 % 1601 - 200}
        cy={star * 53 % 290 - 130}
        r={1.0 + F64(star % 3) * 0.4}
      />
    }
    <path class="moon" d="M1098-4a44 44 0 1 0 46 62a40 40 0 0 1-46-62z"/>
    <path
      class="far"
      d="M-1500 381V290H-200v-40h90v30h70v-60h80v50h300v-30h110l40-30l40 30h60v26h140v-36h70a36 36 0 0 1 72 0v30h210v-44h90v50h150v-40h90v64H2700v91z"
    />
    for (left, width, eaves) in houses key left { <House left={left} width={width} eaves={eaves}/> }
    <Landmarks/>
    for order, stray in strays {
      <g class="stray perch-{stray.perch.name}" transform={placement(strays, order)}>
        <g class="dangling" style.animation-delay="{-370 * order}ms">
          <Cloth kind={stray.item.kind} owner={stray.item.owner}/>
        </g>
      </g>
    }
  </svg>
}

view House(left: Int, width: Int, eaves: Int) {
  <path class="solid" d="M{left} 381V{eaves}l16-22h10v-14h12v14h{width - 54}l16 22V381z"/>
  for pane in 0..6 {
    <rect
      class="pane"
      class.lit={(pane * pane + left) % 5 < 2}
      x={left + width / 2 - 33 + pane % 3 * 27}
      y={eaves + 14 + pane / 3 * 36}
      width="12"
      height="19"
    />
  }
}

view Landmarks() {
  // The church, with its weathervane.
  <path class="solid" d="M262 381V190h-5l43-112l43 112h-5v90l44 26v75z"/>
  <path class="pane lit" d="M291 240v-24a9 9 0 0 1 18 0v24z"/>
  <path class="iron" d="M300 84V26M246 44h78m-78 0l9-6m-9 6l9 6M324 44l7-6m-7 6l7 6"/>
  <path class="solid" d="M300 30q-14-2-13-16l-6-2l7-7q7 0 7 12h8q3-14 15-10q-1 21-18 23z"/>

  // The aerial.
  <path class="iron" d="M96 214v-92M62 128h92M72 118v20M84 120v16M110 120v16"/>

  // The general.
  <path
    class="solid"
    d="M552 381v-14h10v-44h52v44h10v14zM574 324l3-32l-7-2l5-34h26l3 34l-3 34h-10l-3-26l-4 26zM578 246a10 11 0 0 0 20 0h9q-19-25-38 0z"
  />
  <path class="iron thick" d="M598 262l20-4"/>
  <path class="iron" d="M618 258l72-29M620 250l6 13"/>

  // The town hall.
  <path class="solid" d="M858 381V110h-6l48-46l48 46h-6V381z"/>
  <circle class="pane lit" cx="900" cy="152" r="29"/>
  <path class="iron" d="M900 152l-9 13M900 152h24"/>

  // The lamppost.
  <circle class="glow" cx="838" cy="262" r="30"/>
  <path class="iron" d="M838 381V272m0 14h-30M829 252l9-7l9 7z"/>
  <path class="pane lit" d="M829 254h18l-4 18h-10z"/>

  // The plane tree.
  <path
    class="solid"
    d="M998 381l3-66a30 30 0 0 1-40-38a32 32 0 0 1 22-44a30 30 0 0 1 54 2a32 32 0 0 1 18 46a29 29 0 0 1-42 34l3 66z"
  />
  <path class="wire" d="M330 160Q594 210 858 160"/>
}

fn placement(strays: [Stray], order: Int) -> Text {
  (x, y) = match strays[order].perch {
    :statue => (682, 232)
    :weathervane => (258, 44)
    :lamppost => (812, 286)
    :aerial => (142, 128)
    :tree => (1016, 250)
    :clock => (918, 153)
    :moon => (1138, 60)
    :wire => return on_the_wire(strays[Int(Perch.wire)..], order - Int(Perch.wire))
  }

  "translate({x} {y}) scale(0.9)"
}

// This follows the curve that's drawn for the wire.
fn on_the_wire(strays: [Stray], place: Int) -> Text {
  (offset, scale) = spot_on_wire(strays.map(it => it.item.kind), place)
  "translate({594.0 + offset} {185.0 - 25.0 * (offset / 264.0).powi(2)}) scale({scale})"
}

// How far from the wire's middle a garment hangs, and how large it's drawn. Each has its own width
// and room to swing, and they all shrink together if that's more than the wire has.
fn spot_on_wire(kinds: [Kind], place: Int) -> (F64, F64) {
  widths = kinds.map(it => F64(it.width) + room_to_swing)
  scale = min(0.48, clear_wire / widths.sum())
  (scale * (widths[..place].sum() + (widths[place] - widths.sum()) / 2.0), scale)
}
