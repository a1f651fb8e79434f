import ./picture/backdrop { Backdrop }

view Page() {
  <main class="game light">
    <div class="stage"><Backdrop/></div>
    <div class="yours">
      <header class="paper masthead"><h1>"Lines Across the Courtyard"</h1></header>
    </div>
  </main>
}
