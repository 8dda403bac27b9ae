// The title, and the buttons that aren't part of any one night.
import ./calendar { Calendar }
import ./game
import ./scene/moon { Moon }

pub view Masthead() {
  var shows_calendar = false

  <header>
    <h1>"Dreams " <em>"Within"</em> " Dreams"</h1>
    <nav>
      <button class="ghost" aria-haspopup="dialog" on.click={@shows_calendar = true}>
        <svg viewBox="-1 -1 2 2" aria-hidden="true"><Moon night={game.tonight.plan.number}/></svg>
        "Night {game.tonight.plan.number}"
      </button>
    </nav>
  </header>
  if @shows_calendar { <Calendar on.close={@shows_calendar = false}/> }
}
