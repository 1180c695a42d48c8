import ./views/board { Board }
import ./views/wax_panel { WaxPanel }

view Page() {
  <main class="dark">
    <header>
      <p class="eyebrow">"Lost-wax casting in Benin City"</p>
      <h1>"Wax Lines into Bronze"</h1>
    </header>
    <div class="scene"><Board/></div>
    <section class="panel"><WaxPanel/></section>
  </main>
}
