import widgets/tooltips
import ./cards/baskets { Baskets }
import ./cards/forecast { Forecast }
import ./cards/hands { Hands }
import ./cards/masthead { Masthead }
import ./game
import ./keys
import ./picture/cloth { Fabrics }
import ./picture/courtyard { Courtyard }
import ./screens/morning { Week, Welcome }
import ./screens/pause { Pause }

view Page() {
  <main class="game light" on.keydown={keys.press(event)}>
    <Fabrics/>
    <div class="yours">
      if game.phase == :morning {
        <Welcome/>
      } else {
        <Masthead/>
        <Forecast/>
        <Hands/>
      }
    </div>
    <Courtyard/>
    if game.phase == :morning { <Week/> } else { <Baskets/> }
    if game.phase == :paused { <Pause/> }
    <tooltips.Tooltips/>
  </main>
}
