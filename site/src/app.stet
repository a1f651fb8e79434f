import ./cards/baskets { Baskets }
import ./cards/forecast { Forecast }
import ./cards/hands { Hands }
import ./cards/masthead { Masthead }
import ./keys
import ./picture/cloth { Fabrics }
import ./picture/courtyard { Courtyard }

view Page() {
  <main class="game light" on.keydown={keys.press(event)}>
    <Fabrics/>
    <div class="yours"><Masthead/><Forecast/><Hands/></div>
    <Courtyard/>
    <Baskets/>
  </main>
}
