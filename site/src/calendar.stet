// The month of nights, from which any one can be chosen.
import widgets/dialog
import ./game
import ./plans { Plan }
import ./scene/moon { Moon }

pub view Calendar(on.close) {
  <dialog.Dialog class="calendar" aria-label="Choose a night" on.close={on.close()}>
    <h2>"A month of nights"</h2>
    <p>
      "{game.saved.value.total_stars()} of {3 * plans.all.size} stars. Each night keeps your place."
    </p>
    <div class="month">
      for plan in plans.all key plan.number {
        <NightButton
          plan={plan}
          on.choose={
            game.resume(plan)
            on.close()
          }
        />
      }
    </div>
    <footer><button on.click={on.close()}>"Close"</button></footer>
  </dialog.Dialog>
}

view NightButton(plan: Plan, on.choose) {
  stars = game.saved.value.entry(plan.number).stars
  is_tonight = plan.number == game.tonight.plan.number

  <button
    class="plain"
    class.slept={stars > 0}
    aria-label="Night {plan.number}, {stars.with_noun("star", "stars")}"
    aria-current={is_tonight}
    autofocus={is_tonight}
    on.click={on.choose()}
  >
    <svg viewBox="-1 -1 2 2" aria-hidden="true"><Moon night={plan.number}/></svg>
    <span>{plan.number}</span>
    <span class="stars">{"★".repeat(stars)}</span>
  </button>
}
