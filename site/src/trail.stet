// The words that are waiting above the current one, each with its riddle.
import ./game
import ./letters
import ./night { Waiting, depth_limit }
import ./scene/themes

pub view Trail() {
  live night = game.night

  <div class="trail">
    if @night.depth() == 0 and @night.plan.number == 1 {
      <div class="welcome">
        <p>
          "Spell the word to wake up. If a letter is missing, fall asleep in its gap, and bring one back from the dream."
        </p>
      </div>
    }
    <ol aria-label="Words that are waiting">
      for depth, waiting in @night.above key depth { <WaitingWord waiting={waiting}/> }
    </ol>
    <p class="place">
      {themes.of_room(@night.current).place}
      if @night.depth() > 0 { " · depth {@night.depth()} of {depth_limit}" }
    </p>
  </div>
}

view WaitingWord(waiting: Waiting) {
  <li class="theme-{themes.of_room(waiting.room).name}">
    <span class="letters">
      for slot, content in waiting.room.slots key slot {
        if content is some(tile) {
          <span>{letters.capital(tile.letter)}</span>
        } else if slot == waiting.gap {
          <span class="wanted">{waiting.room.whisper_at(slot).map(letters.capital) else "?"}</span>
        } else {
          <span class="blank">"·"</span>
        }
      }
    </span>
    <span class="clue">{waiting.room.riddle.clue}</span>
  </li>
}
