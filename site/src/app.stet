import ./keys
import ./puzzle { Puzzle }

view Page() {
  <div id={keys.home} class="game dark" tabindex="-1" on.keydown={keys.press(event)}>
    <header>
      <h1>"Dreams " <em>"Within"</em> " Dreams"</h1>
    </header>
    <main>
      <Puzzle/>
    </main>
  </div>
}
