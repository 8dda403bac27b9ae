// The question that's asked before a dream is left with carried letters in it.
import widgets/dialog
import ./game

pub view LeaveQuestion() {
  live count = game.night.current.carried_count()

  <dialog.AlertDialog
    aria-labelledby="leave-title"
    aria-describedby="leave-cost"
    on.close={game.stay()}
    // The key that opened the question may still be down, and mustn't answer it.
    on.keydown={if event.repeat { event.prevent_default() }}
  >
    <h2 id="leave-title">"Leave this dream?"</h2>
    <p id="leave-cost">"{@count.with_noun("carried letter", "carried letters")} would be lost."</p>
    <footer>
      <button class="primary" autofocus on.click={game.stay()}>"Stay"</button>
      <button on.click={game.agree_to_leave()}>"Leave"</button>
    </footer>
  </dialog.AlertDialog>
}
