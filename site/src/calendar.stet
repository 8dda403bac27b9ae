// The dated nights and the numbered ones, from which any that has come can be chosen.
import icons { Icon }
import time { Date }
import widgets/dialog
import ./dates
import ./device
import ./game
import ./plans { Plan }
import ./runs { Runs }
import ./saving
import ./scene/moon { Moon }
import ./streak
import ./tonight

const first_month = Date.from_day_number(plans.first_day).year_month()
const weekdays: List<Text> = ["Mon", "Tue", "Wed", "Thu", "Fri", "Sat", "Sun"]

pub var is_open = false

pub fn open() {
  _ = device.look()
  @is_open = true
}

fn close() { @is_open = false }

pub view Calendar() {
  <dialog.Dialog class="calendar" aria-label="Choose a night" on.close={close()}>
    <div class="halves">
      <section>
        <h2>"A night for every date"</h2>
        <Runs/>
        if saving.diary().last_playable(device.now) is some(last) {
          <DatedNights last={last}/>
        } else {
          <p>"These begin on {dates.long(first_month.first_day())}."</p>
        }
      </section>
      <section>
        <h2>"A month of nights"</h2>
        <p>
          "{saving.diary().total_stars()} of {3 * plans.numbered.size} stars. Each night keeps your place."
        </p>
        <div class="nights numbered">
          for plan in plans.numbered key plan.number {
            <NightButton plan={plan} name="Night {plan.number}">
              <svg viewBox="-1 -1 2 2" aria-hidden="true"><Moon night={plan.number}/></svg>
              <span>{plan.number}</span>
            </NightButton>
          }
        </div>
      </section>
    </div>
    <footer>
      <p class="legend" aria-hidden="true">
        <span class="begun">"Begun"</span>
        <span class="on-time">"On time"</span>
      </p>
      <button on.click={close()}>"Close"</button>
    </footer>
  </dialog.Dialog>
}

// One month at a time, from the first to that of the last date that can be played.
view DatedNights(last: Date) {
  var month = (game.night.plan.date() else tonight.plan?.date() else last).year_month()
  var has_turned = false
  live has_earlier = first_month.months_until(@month) > 0
  live has_later = @month.months_until(last.year_month()) > 0

  fn turn(by: Int) {
    @month = @month.plus_months(by) else panic("it's between two months that exist")
    @has_turned = true
  }

  // A button that was really disabled would drop the focus, and let keys through to the game.
  <div class="pager">
    <button
      class="ghost icon"
      aria-label="Previous month"
      aria-disabled={not @has_earlier}
      on.click={if @has_earlier { turn(-1) }}
    >
      <Icon name={icons.chevron_left}/>
    </button>
    <h3 aria-live="polite">{dates.month(@month)}</h3>
    <button
      class="ghost icon"
      aria-label="Next month"
      aria-disabled={not @has_later}
      on.click={if @has_later { turn(1) }}
    >
      <Icon name={icons.chevron_right}/>
    </button>
  </div>
  <div class="nights dates">
    for weekday in weekdays { <span class="weekday">{weekday}</span> }
    for date in @month.first_day().through(@month.last_day()) key date.day_number() {
      <div style.grid-column={date.weekday()} class.today={date == device.today}>
        if saving.diary().playable(date, device.now) is some(plan) {
          <NightButton plan={plan} name={dates.long(date)} may_take_focus={not @has_turned}>
            <span>{date.day}</span>
          </NightButton>
        } else {
          <button class="plain" disabled aria-label="{dates.long(date)}, still to come">
            {date.day}
          </button>
        }
      </div>
    }
  </div>
}

view NightButton(plan: Plan, name: Str, may_take_focus: Bool = true, children: view()) {
  live stars = saving.diary().entry(plan.number).stars
  live is_begun = saving.diary().is_begun(plan)
  live is_on_time = streak.has(saving.diary().on_time, plan.number)
  live marks =
    (if @is_on_time { ", on time" } else { "" }) + (if @is_begun { ", begun" } else { "" })
  is_on_screen = plan.number == game.night.plan.number

  <button
    class="plain"
    class.slept={@stars > 0}
    class.begun={@is_begun}
    class.on-time={@is_on_time}
    aria-label="{name}, {@stars.with_noun("star", "stars")}{@marks}"
    aria-current={is_on_screen}
    autofocus={is_on_screen and may_take_focus}
    on.click={
      game.resume(plan)
      close()
    }
  >
    children()
    <span class="stars">{"★".repeat(@stars)}</span>
  </button>
}
