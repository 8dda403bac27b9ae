// The title, and the buttons that aren't part of any one night.
import icons { Icon }
import ./calendar { Calendar }
import ./dates
import ./game
import ./help { Help }
import ./music_box
import ./scene/moon { Moon }
import ./tonight

pub view Masthead() {
  var shows_help = false
  live plan = game.night.plan

  <header>
    <h1>"Dreams " <em>"Within"</em> " Dreams"</h1>
    // A click here leaves the focus on the game, so that Enter still dreams.
    <nav on.mousedown={event.prevent_default()}>
      <button class="ghost" aria-haspopup="dialog" on.click={calendar.open()}>
        <svg viewBox="-1 -1 2 2" aria-hidden="true"><Moon night={@plan.number}/></svg>
        if @plan.date() is some(date) { {dates.short(date)} } else { "Night {@plan.number}" }
      </button>
      if tonight.plan is not none {
        <button
          class="ghost tonight"
          class.waiting={tonight.is_waiting}
          aria-description={if tonight.is_waiting { "Not yet woken from" }}
          on.click={tonight.open()}
        >
          "Tonight"
        </button>
      }
      <button
        class="ghost"
        aria-label="How to play"
        aria-haspopup="dialog"
        on.click={@shows_help = true}
      >
        <Icon name={icons.circle_question_mark}/>
        <span class="wordy">"How to play"</span>
      </button>
      <button
        class="ghost"
        aria-label={if music_box.is_on { "Turn the sound off" } else { "Turn the sound on" }}
        on.click={music_box.toggle()}
      >
        <Icon name={if music_box.is_on { icons.volume_2 } else { icons.volume_x }}/>
      </button>
    </nav>
  </header>
  if calendar.is_open { <Calendar/> }
  if @shows_help { <Help on.close={@shows_help = false}/> }
}
