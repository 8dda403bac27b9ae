import widgets/toasts
import ./game
import ./keys
import ./masthead { Masthead }
import ./morning { Morning }
import ./puzzle { Puzzle }
import ./scene/nest { Nest }
import ./scene/themes

view Page() {
  live theme = themes.of_room(game.tonight.current)

  <div
    id={keys.home}
    class="game dark theme-{@theme.name}"
    tabindex="-1"
    on.keydown={keys.press(event)}
  >
    <main>
      <Masthead/>
      <div class="picture"><Nest/></div>
      <div class="panel">
        if game.tonight.is_awake() { <Morning/> } else { <Puzzle/> }
      </div>
    </main>
    <toasts.ToastList/>
  </div>
}
