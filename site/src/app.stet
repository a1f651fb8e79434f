import ./cards/baskets { Baskets }
import ./cards/masthead { Masthead }
import ./picture/backdrop { Backdrop }
import ./picture/cloth { Fabrics }

view Page() {
  <main class="game light">
    <Fabrics/>
    <div class="yours"><Masthead/></div>
    <div class="stage"><Backdrop/></div>
    <Baskets/>
  </main>
}
