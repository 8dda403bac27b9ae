// Links to a dated night, such as /?date=2027-03-01.
import browser
import router
import time { Date }
import widgets/toasts
import ./dates
import ./device
import ./game
import ./plans
import ./saving

const notice_time = 15s

pub fn to(date: Date) -> Text { "{window.origin}/?date={date}" }

task follow_link {
  text = router.query("date") else return

  // If the date stayed in the address, a reload would come back to it from any other night.
  router.replace("/")
  date = Date.parse(text) else return explain("That link's date can't be read.")
  if saving.diary().playable(date, device.look()) is some(plan) {
    game.resume(plan)
  } else if plans.dated(date) is none {
    explain("There's no night for {dates.long(date)}. They begin on 1 January 2027.")
  } else {
    explain("The night of {dates.long(date)} hasn't come yet.")
  }
}

fn explain(reason: Str) { toasts.show(reason, kind: :warning, duration: notice_time) }
