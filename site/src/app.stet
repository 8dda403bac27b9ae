import widgets/toasts
import ./game
import ./keys
import ./masthead { Masthead }
import ./morning { Morning }
import ./moves
import ./night { Night }
import ./puzzle { Puzzle }
import ./scene/nest { Nest }
import ./scene/themes

// The page and the solver change a night only through `moves.play`, so its claims cover them both.
claim never uses Night.lay except [moves.play]
claim never uses Night.lift except [moves.play]
claim never uses Night.clear except [moves.play]
claim never uses Night.whisper except [moves.play]
claim never uses Night.dream except [moves.play]
claim never uses Night.abandon except [moves.play]
claim never uses Night.carry except [moves.play]

view Page() {
  live theme = themes.of_room(game.tonight.current)

  <div
    id={keys.home}
    class="game dark theme-{@theme.name}"
    tabindex="-1"
    on.keydown={keys.press(event)}
  >
    <main>
      <Masthead/>
      <div class="picture"><Nest/></div>
      <div class="panel">
        if game.tonight.is_awake() { <Morning/> } else { <Puzzle/> }
      </div>
    </main>
    <toasts.ToastList/>
  </div>
}
