import ./cards/baskets { Baskets }
import ./cards/masthead { Masthead }
import ./picture/cloth { Fabrics }
import ./picture/courtyard { Courtyard }

view Page() {
  <main class="game light">
    <Fabrics/>
    <div class="yours"><Masthead/></div>
    <Courtyard/>
    <Baskets/>
  </main>
}
