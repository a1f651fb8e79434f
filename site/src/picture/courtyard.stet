// The picture of the courtyard. What moves is a layer of its own, so the rest isn't painted again.
import ../game
import ../rules/neighbor { Neighbor }
import ../rules/rope { Line }
import ./backdrop { Backdrop, Ground }
import ./clothesline { Clothesline }
import ./dragging
import ./gusts { Flight, Ripples }
import ./laundry { Trickle }
import ./layout
import ./sunlight { Sunlight }
import ./windows { LoadPlaque, NeighborsWindow, YourWindow }

pub view Courtyard() {
  <div class="stage">
    <svg class="layer" viewBox="0 0 {layout.width} {layout.height}" aria-hidden="true">
      <Backdrop/>
      <Sunlight tick={game.today.yard.tick}/>
      <Ground/>
    </svg>
    <svg
      class="layer moving"
      viewBox="0 0 {layout.width} {layout.height}"
      role="img"
      aria-label="The courtyard"
      class.dragging={dragging.is_dragging}
      on.pointerdown={dragging.press(event)}
      on.pointermove={dragging.slide(event)}
      on.pointerup={dragging.release(event)}
      on.pointercancel={dragging.cancel(event)}
    >
      for line in Line.all { <YourWindow line={line}/> }
      for owner in Neighbor.all { <NeighborsWindow owner={owner}/> }
      for drip in game.drips { <Trickle drip={drip}/> }
      for line in Line.all { <Clothesline line={line}/> }
      if game.gust is some(gust) {
        for line in Line.all { <Ripples gust={gust} line={line}/> }
      }
      for id, item in game.today.yard.garments key id {
        if item.place is :flown(from, tick) { <Flight item={item} from={from} tick={tick}/> }
      }
      if game.phase != :morning {
        for line in Line.all { <LoadPlaque line={line}/> }
      }
    </svg>
  </div>
}
