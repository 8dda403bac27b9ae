import ./keys
import ./puzzle { Puzzle }
import ./scene/nest { Nest }

view Page() {
  <div id={keys.home} class="game dark" tabindex="-1" on.keydown={keys.press(event)}>
    <main>
      <header>
        <h1>"Dreams " <em>"Within"</em> " Dreams"</h1>
      </header>
      <div class="picture"><Nest/></div>
      <div class="panel"><Puzzle/></div>
    </main>
  </div>
}
