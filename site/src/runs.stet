// The line that gives the player's streak, and their longest run.
import ./device
import ./saving
import ./streak

pub view Runs() {
  live on_time = saving.diary().on_time

  <p class="runs">
    "Streak " <b>{streak.current(@on_time, device.now)}</b>
    " · Longest run " <b>{streak.longest(@on_time)}</b>
  </p>
}
