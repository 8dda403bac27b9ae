// The panel at the end of a night, with its stars and the dreams that it took.
import icons { Icon }
import widgets/toasts
import ./game
import ./letters
import ./plans { bedroom_size }
import ./room { Memory }
import ./score

pub view Morning() {
  live night = game.tonight
  live result = score.of(@night, game.history)

  <section class="morning" aria-label="Morning">
    <h2>"Good morning"</h2>
    <ul class="awards">
      <Award is_earned={true}>"Woke up"</Award>
      <Award is_earned={@result.is_within_par()}>
        "{@result.dreams.with_noun("dream", "dreams")}, par {@result.par}"
      </Award>
      <Award is_earned={@result.is_unaided()}>
        {@result.whispers.with_noun("whisper", "whispers")}
      </Award>
    </ul>
    <div class="journal">
      <h3>{letters.capitals(@night.current.word())}</h3>
      <ol aria-label="The night's dreams">
        for index, memory in @night.current.memories() key index { <Dream memory={memory}/> }
      </ol>
    </div>
    <div class="controls">
      <button class="leading ready" autofocus on.click={game.resume_next()}>
        <Icon name={icons.moon}/>
        if @night.plan.number < plans.all.size { "Next night" } else { "Back to the first night" }
      </button>
      <button class="ghost" on.click={game.start_over()}>
        <Icon name={icons.rotate_ccw}/>"Play again"
      </button>
      <button class="ghost" on.click={share(score.summary(@night, @result))}>
        <Icon name={icons.clipboard_copy}/>
        "Copy result"
      </button>
    </div>
  </section>
}

action share(text: Text) {
  skip if running

  if await Clipboard.write(text) {
    toasts.show("Copied, without giving any words away.", kind: :success)
  } else {
    toasts.show("This browser wouldn't copy it.", kind: :error)
  }
}

view Award(is_earned: Bool, children: view()) {
  <li class.earned={is_earned}>
    <span class="star" role="img" aria-label={if is_earned { "Star" } else { "No star" }}>
      <Icon name={icons.star}/>
    </span>
    children()
  </li>
}

view Dream(memory: Memory) {
  depth = bedroom_size - memory.word.size

  <li aria-level={depth} style.--depth={depth}>
    <span class="word">
      {letters.capitals(memory.word[..memory.carried])}
      <mark>{letters.capital(memory.word[memory.carried])}</mark>
      {letters.capitals(memory.word[memory.carried + 1..])}
    </span>
    if memory.is_lucid { <small>"your own word"</small> }
  </li>
}
