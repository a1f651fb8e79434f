import widgets/tooltips
import ./announcer { Announcer }
import ./cards/baskets { Baskets }
import ./cards/forecast { Forecast }
import ./cards/hands { Hands }
import ./cards/hint { Hint }
import ./cards/masthead { Masthead }
import ./game
import ./keys
import ./layouts
import ./picture/cloth { Fabrics }
import ./picture/courtyard { Courtyard }
import ./screens/evening { Evening }
import ./screens/morning { Week, Welcome }
import ./screens/pause { Pause }
import ./sound { BrowserSpeakers, Speakers }

with Speakers = BrowserSpeakers {}

// On a phone, the button that leads to another screen may be a long way down.
task scroll_to_top {
  restart on game.phase

  Window.scroll_to("top")
}

view Page() {
  <main
    id="top"
    class="light {layouts.current.classes}"
    on.keydown={if game.phase != :evening { keys.press(event) }}
  >
    <Fabrics/>
    if game.phase == :evening { <div class="evening"><Evening/></div> } else { <Daytime/> }
    if game.phase == :paused { <Pause/> }
    <Announcer/>
    <tooltips.Tooltips/>
  </main>
}

view Daytime() {
  <div class="game">
    <div class="yours">
      if game.phase == :morning {
        <Welcome/>
      } else {
        <Masthead/>
        <Forecast/>
        <Hands/>
        <Hint/>
      }
    </div>
    <Courtyard/>
    if game.phase == :morning { <Week/> } else { <Baskets/> }
  </div>
}
