// The streak and the longest run, as the page shows them.
import clock { FakeClock }
import json
import test_tabs { BrowserTab, css, wait }
import time { DayNumber }
import ./player {
  answer_riddles, go_to, honolulu, london, night_name, night_of, open_calendar, open_page, rack,
  riddle, store_diary, stored_diary, wait_until, word,
}
import ./playthrough { Playthrough }
import ./routes
import ./streak { LocalTime }

with test_tabs

fn runs_in_calendar(tab: BrowserTab) -> Text {
  open_calendar(tab)
  text = tab.texts(css("dialog .runs")).join("")
  tab.click("Close")
  text
}

// Waits until a time such as "03-02T09:00", and wakes from that date's night.
fn wake_on_the_day(tab: BrowserTab, when: Str) {
  wait_until(when)
  tab.click("Tonight")
  answer_riddles(tab, night_of(when[..5]))
}

fn two_days_running() -> BrowserTab {
  tab = open_page()
  for when in ["03-01T10:00", "03-02T10:00"] { wake_on_the_day(tab, when) }
  tab
}

test "a first waking starts a streak, and adds nothing to the numbered nights' total" {
  tab = open_page()
  expect runs_in_calendar(tab) == "Streak 0 · Longest run 0"
  wake_on_the_day(tab, "03-01T09:01")
  expect runs_in_calendar(tab) == "Streak 1 · Longest run 1"
  open_calendar(tab)
  expect tab.is_visible("0 of 84 stars. Each night keeps your place.")
  expect tab.is_visible("1 March 2027, 3 stars, on time")
  expect tab.texts(css(".dates .on-time .stars")) == ["★★★"]
}

test "a streak ends at noon, and a waking after that earns only stars" {
  set_time_limit(120s)
  tab = two_days_running()
  wait_until("03-04T11:59")
  open_calendar(tab)
  expect tab.texts(css("dialog .runs")) == ["Streak 2 · Longest run 2"]
  wait(1m)
  expect tab.texts(css("dialog .runs")) == ["Streak 0 · Longest run 2"]
  tab.click("3 March 2027, 0 stars")
  answer_riddles(tab, night_of("03-03"))
  expect runs_in_calendar(tab) == "Streak 0 · Longest run 2"
  wake_on_the_day(tab, "03-04T12:30")
  expect runs_in_calendar(tab) == "Streak 1 · Longest run 2"
  open_calendar(tab)
  expect tab.is_visible("3 March 2027, 3 stars") and tab.count(css(".dates .on-time")) == 3
}

test "yesterday's night joins two runs before noon, and playing it again shortens neither" {
  set_time_limit(120s)
  tab = two_days_running()
  wake_on_the_day(tab, "03-04T09:00")
  expect runs_in_calendar(tab) == "Streak 1 · Longest run 2"
  wait(30m)
  go_to(tab, "3 March 2027, 0 stars")
  answer_riddles(tab, night_of("03-03"))
  expect runs_in_calendar(tab) == "Streak 4 · Longest run 4"
  tab.click("Play again")
  tab.reload()
  expect runs_in_calendar(tab) == "Streak 4 · Longest run 4"
  wait_until("03-04T15:00")
  go_to(tab, "3 March 2027, 3 stars, on time")
  answer_riddles(tab, night_of("03-03"))
  expect runs_in_calendar(tab) == "Streak 4 · Longest run 4"
}

test "a night that's begun before midnight is marked, comes back, and is still on time" {
  tab = open_page()
  wait_until("03-01T23:59")
  tab.click("Tonight")
  answer_riddles(tab, night_of("03-01"), to: 7)
  before = (riddle(tab), word(tab), rack(tab))
  expect tab.count(css(".trail li")) == 1 and tab.count(css(".tile.laid")) == 1
  wait(2m)
  tab.click("Tonight")
  open_calendar(tab)
  expect tab.is_visible("2 March 2027, 0 stars") and tab.count(css(".dates .begun")) == 1
  tab.click("1 March 2027, 0 stars, begun")
  expect (riddle(tab), word(tab), rack(tab)) == before
  wait_until("03-02T00:10")
  answer_riddles(tab, night_of("03-01"), from: 7)
  expect runs_in_calendar(tab) == "Streak 1 · Longest run 1"
}

test "a late waking isn't made on time by reopening it where noon hasn't come" {
  first = open_page(zone: london)
  wait_until("03-02T12:00")
  go_to(first, "1 March 2027, 0 stars")
  answer_riddles(first, night_of("03-01"))
  first.close()
  tab = open_page(zone: honolulu)
  go_to(tab, "1 March 2027, 3 stars")
  expect tab.is_visible("Good morning") and runs_in_calendar(tab) == "Streak 0 · Longest run 0"
}

test "a waking that couldn't be saved is still on time when saving works again" {
  tab = open_page()
  tab.click("Tonight")
  tab.set_storage_full(true)
  answer_riddles(tab, night_of("03-01"))
  wait_until("03-02T13:00")
  tab.set_storage_full(false)
  tab.click("Tonight")
  tab.reload()
  expect runs_in_calendar(tab) == "Streak 1 · Longest run 1"
}

test "two tabs that wake from two dates at once keep both on time" {
  set_time_limit(120s)
  (first, second) = (open_page(), open_page())
  open_calendar(second)
  second.click("Previous month")
  second.click("28 February 2027, 0 stars")
  first.click("Tonight")
  for step in 0..5 {
    answer_riddles(first, night_of("03-01"), from: step, to: step + 1)
    answer_riddles(second, night_of("02-28"), from: step, to: step + 1)
  }

  answer_riddles(first, night_of("03-01"), from: 5)
  answer_riddles(second, night_of("02-28"), from: 5)
  wait(1s)
  for tab in [first, second] { expect runs_in_calendar(tab) == "Streak 2 · Longest run 2" }
}

// Saves dates as on time, as waking from each with the clock set to it would. A page test's clock
// can't be put back.
fn save_on_time(tab: BrowserTab, days: [Text]) {
  var diary = stored_diary(tab)
  for day in days {
    plan = night_of(day)
    now = LocalTime { today: DayNumber(plan.number), is_before_noon: false }
    diary.record(Playthrough(plan, routes.plainest(plan)), :move(now))
  }

  store_diary(tab, json.encode(diary))
  wait(1s)
}

test "a night that was woken from under a later date doesn't hold the streak back" {
  set_time_limit(120s)
  tab = open_page()
  wake_on_the_day(tab, "03-01T10:00")
  save_on_time(tab, ["03-10"])
  for when in ["03-02T10:00", "03-03T10:00", "03-04T10:00"] { wake_on_the_day(tab, when) }
  expect tab.texts(css(".morning .runs")) == ["Streak 4 · Longest run 4"]
  open_calendar(tab)
  expect tab.is_visible("10 March 2027, 3 stars, on time")
  for (when, length) in [("03-06T11:59", 4), ("03-06T12:00", 0), ("03-10T00:00", 1)] {
    wait_until(when)
    expect tab.texts(css("dialog .runs")) == ["Streak {length} · Longest run 4"]
  }
}

test "a date that goes back keeps the streak if it's still within the run, and hides it if not" {
  tab = open_page(zone: honolulu)
  save_on_time(tab, ["03-01", "03-02"])
  for (when, length) in [("03-01T09:30", 0), ("03-01T10:00", 2), ("03-02T10:00", 2)] {
    wait_until(when)
    expect runs_in_calendar(tab) == "Streak {length} · Longest run 2"
  }
}

test "a device that thinks it's 1970 keeps its opened dates and its longest run"
    with Clock = FakeClock { ms: 400_000_000 } {
  tab = open_page()
  open_calendar(tab)
  expect tab.is_visible("These begin on 1 January 2027.") and not tab.is_visible("Tonight")
  store_diary(tab, `{"entries":[[20878,{"stars":2}]],"on_time":[20878]}`)
  wait(1s)
  expect tab.texts(css(".runs")) == ["Streak 0 · Longest run 1"]
  expect tab.count(css(".dates button:enabled")) == 1
  tab.click("1 March 2027, 2 stars, on time")
  expect night_name(tab) == "1 Mar 2027"
}
