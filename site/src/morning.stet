// The panel at the end of a night, with its stars and the dreams that it took.
import icons { Icon }
import widgets/toasts
import ./calendar
import ./device
import ./game
import ./letters
import ./links
import ./plans { Plan, bedroom_size }
import ./room { Memory }
import ./runs { Runs }
import ./score
import ./tonight

// Where the morning's main button leads.
type Onward = next_night(Plan) | tonight | calendar

// The numbered nights count from 1, so a night's number is the next one's place in the list.
live onward: Onward = if plans.numbered.get(game.night.plan.number) is some(next) {
  :next_night(next)
} else if tonight.is_waiting {
  :tonight
} else {
  :calendar
}

fn go_on() {
  _ = device.look()
  match @onward {
    :next_night(plan) => game.resume(plan)
    :tonight => tonight.open()
    :calendar => calendar.open()
  }
}

pub view Morning() {
  live night = game.night
  live result = score.of(game.played)

  <section class="morning" aria-label="Morning">
    <h2>"Good morning"</h2>
    <ul class="awards">
      <Award is_earned={true}>"Woke up"</Award>
      <Award is_earned={@result.is_within_par()}>
        "{@result.dreams.with_noun("dream", "dreams")}, par {@result.par}"
      </Award>
      <Award is_earned={@result.is_unaided()}>
        {@result.whispers.with_noun("whisper", "whispers")}
      </Award>
    </ul>
    if @night.plan.date() is not none { <Runs/> }
    <div class="journal">
      <h3>{letters.capitals(@night.current.word())}</h3>
      <ol aria-label="The night's dreams">
        for index, memory in @night.current.memories() key index { <Dream memory={memory}/> }
      </ol>
      <div class="more" aria-hidden="true"></div>
    </div>
    <div class="controls">
      <button class="leading ready" autofocus on.click={go_on()}>
        <Icon name={icons.moon}/>
        match @onward {
          :next_night(_) => "Next night"
          :tonight => "Play tonight's"
          :calendar => "Choose a night"
        }
      </button>
      <button class="ghost" on.click={game.start_over()}>
        <Icon name={icons.rotate_ccw}/>"Play again"
      </button>
      <button class="ghost" on.click={share(score.summary(@night, @result), @night.plan)}>
        <Icon name={icons.clipboard_copy}/>
        "Copy result"
      </button>
    </div>
  </section>
}

action share(summary: Text, plan: Plan) {
  skip if running

  text = if plan.date() is some(date) { "{summary}\n{links.to(date)}" } else { summary }
  if await Clipboard.write(text) {
    toasts.show("Copied, without giving any words away.", kind: :success)
  } else {
    toasts.show("This browser wouldn't copy it.", kind: :error)
  }
}

view Award(is_earned: Bool, children: view()) {
  <li class.earned={is_earned}>
    <span class="star" role="img" aria-label={if is_earned { "Star" } else { "No star" }}>
      <Icon name={icons.star}/>
    </span>
    children()
  </li>
}

view Dream(memory: Memory) {
  depth = bedroom_size - memory.word.size

  <li aria-level={depth} style.--depth={depth}>
    <span class="word">
      {letters.capitals(memory.word[..memory.carried])}
      <mark>{letters.capital(memory.word[memory.carried])}</mark>
      {letters.capitals(memory.word[memory.carried + 1..])}
    </span>
    if memory.is_lucid { <small>"your own word"</small> }
  </li>
}
