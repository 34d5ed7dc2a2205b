import ./scene/scene { Scene }

view Page() {
  <div class="app">
    <header class="masthead"><h1>"The Cider Hill"</h1></header>
    <main>
      <div class="stage"><Scene/></div>
    </main>
  </div>
}
