import widgets/toasts
import ./game
import ./hand
import ./keys
import ./leaving { LeaveQuestion }
import ./masthead { Masthead }
import ./morning { Morning }
import ./moves
import ./night { Night }
import ./playthrough { Playthrough }
import ./puzzle { Puzzle }
import ./scene/nest { Nest }
import ./scene/themes
import ./sitting { Sitting }

// The page and the solver change a night only through `moves.play`, so its claims cover them both.
claim never uses Night.lay except [moves.play]
claim never uses Night.lift except [moves.play]
claim never uses Night.clear except [moves.play]
claim never uses Night.whisper except [moves.play]
claim never uses Night.dream except [moves.play]
claim never uses Night.abandon except [moves.play]
claim never uses Night.carry except [moves.play]

// The page adds a move only through a Sitting, which asks before a carried letter is lost.
claim never uses Playthrough.play except [Sitting.play, Sitting.leave]
claim never uses Playthrough.undo except [Sitting.undo]

view Page() {
  live theme = themes.of_room(game.night.current)

  <div
    id={keys.home}
    class="game dark theme-{@theme.name}"
    tabindex="-1"
    on.keydown={keys.press(event)}
    on.pointermove={hand.follow(event)}
    on.pointerup={hand.release(event)}
    on.pointercancel={hand.forget(event)}
  >
    <main class.awake={game.night.is_awake()}>
      <Masthead/>
      <div class="picture"><Nest/></div>
      <div class="panel">
        if game.night.is_awake() { <Morning/> } else { <Puzzle/> }
      </div>
    </main>
    if game.is_asking { <LeaveQuestion/> }
    <toasts.ToastList/>
  </div>
}
