// The panel beside the picture, where the current room's riddle is answered.
import icons { Icon }
import ./board { Board }
import ./coach
import ./game
import ./keys
import ./trail { Trail }

pub view Puzzle() {
  live night = game.night

  // A click that has no count came from the keyboard, whose user needs the focus to stay put.
  <div class="puzzle" role="presentation" on.click={if event.click_count > 0 { keys.focus_home() }}>
    <Trail/>
    <h2 class="riddle" aria-live="polite">{@night.current.riddle.clue}</h2>
    <Board key={(@night.plan.number, @night.depth())}/>
    <p class="advice" class.urgent={@night.can_carry()} role="status">
      {coach.advice(@night, game.chosen, game.refused)}
    </p>
    <Controls/>
  </div>
}

view Controls() {
  live night = game.night
  live has_letters = not @night.current.word().is_empty()

  <div class="controls">
    <button
      class="leading"
      class.ready={@has_letters}
      disabled={not @night.can_dream(game.chosen)}
      // The second half of a double click would open a dream in the dream.
      on.click={if event.click_count <= 1 { game.dream(game.chosen) }}
    >
      <Icon name={icons.moon_star}/>
      "Dream this gap"
    </button>
    <button class="ghost undo" disabled={not game.played.can_undo()} on.click={game.undo()}>
      <Icon name={icons.undo_2}/>
      "Undo"
    </button>
    <button
      class="ghost"
      disabled={not @night.current.can_whisper(game.chosen)}
      on.click={game.whisper()}
    >
      <Icon name={icons.ear}/>
      "Whisper"
    </button>
    <button class="ghost" disabled={not @has_letters} on.click={game.clear()}>
      <Icon name={icons.eraser}/>
      "Clear"
    </button>
    <button
      class="ghost"
      disabled={@night.depth() == 0}
      // If this opens the question, the focus comes back to the game afterward.
      on.mousedown={event.prevent_default()}
      on.click={if event.click_count <= 1 { game.abandon() }}
    >
      <Icon name={icons.corner_left_up}/>
      "Leave dream"
    </button>
  </div>
}
