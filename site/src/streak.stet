// Which dates were woken from on time, and the runs that they make. A date is its day number.
import time { DayNumber }

// All that the rules need to know of the device's clock.
pub data LocalTime { today: DayNumber, is_before_noon: Bool }

// Whether it's still before noon on the day after this one.
pub fn can_be_on_time(day: Int, now: LocalTime) -> Bool {
  claim result == (half_days(now) < 2 * (day + 1) + 1)

  now.today <= day or (now.today - 1 == day and now.is_before_noon)
}

// The time in half days, so that day d begins at 2d, and its noon is at 2d + 1.
pub spec fn half_days(now: LocalTime) -> Int { 2 * now.today + Int(not now.is_before_noon) }

pub fn has(on_time: Set<DayNumber>, day: Int) -> Bool {
  claim result == holds(on_time, day)

  DayNumber.of(day) is some(number) and on_time.has(number)
}

spec fn holds(on_time: Set<DayNumber>, day: Int) -> Bool {
  any number in on_time { number == day }
}

// Whether this many dates in a row were on time, ending with the last.
spec fn is_run(on_time: Set<DayNumber>, last: Int, length: Int) -> Bool {
  length >= 0 and every day in last - length + 1..=last { holds(on_time, day) }
}

// Whether they were, and the date before them wasn't.
spec fn is_whole_run(on_time: Set<DayNumber>, last: Int, length: Int) -> Bool {
  is_run(on_time, last, length) and not holds(on_time, last - length)
}

fn run_ending(on_time: Set<DayNumber>, last: DayNumber) -> Int {
  claim is_whole_run(on_time, last, result)

  var length = 0
  while has(on_time, last - length) { length += 1 }

  length
}

// Whether this is the latest on-time date that has come.
spec fn is_latest(on_time: Set<DayNumber>, latest: Int, now: LocalTime) -> Bool {
  latest <= now.today and every day in on_time { day <= latest or day > now.today }
}

fn latest_come(on_time: Set<DayNumber>, now: LocalTime) -> DayNumber? {
  claim if result is some(latest) {
    on_time.has(latest) and is_latest(on_time, latest, now)
  } else {
    every day in on_time { day > now.today }
  }

  on_time.keys().filter(day => day <= now.today).max()
}

// Whether the run that holds this date goes on to the last, and no further.
spec fn runs_on_to(on_time: Set<DayNumber>, day: Int, last: Int) -> Bool {
  day <= last and is_run(on_time, last, last - day + 1) and not holds(on_time, last + 1)
}

fn end_of_run(on_time: Set<DayNumber>, day: DayNumber) -> DayNumber {
  proved require holds(on_time, day)
  claim runs_on_to(on_time, day, result)

  var last = day
  while has(on_time, last + 1) { last += 1 }

  last
}

// The whole run that holds the latest on-time date that has come, for as long as the date after
// that run could add to it. The run may go on into dates that haven't come.
pub fn current(on_time: Set<DayNumber>, now: LocalTime) -> Int {
  claim if every day in on_time { day > now.today } {
    result == 0
  } else {
    any latest in on_time {
      any last in on_time {
        is_latest(on_time, latest, now)
          and runs_on_to(on_time, latest, last)
          and if can_be_on_time(last + 1, now) {
            is_whole_run(on_time, last, result)
          } else {
            result == 0
          }
      }
    }
  }

  last = end_of_run(on_time, latest_come(on_time, now) else return 0)
  if can_be_on_time(last + 1, now) { run_ending(on_time, last) } else { 0 }
}

pub fn longest(on_time: Set<DayNumber>) -> Int {
  claim result == 0 or any last in on_time { is_run(on_time, last, result) }
  claim every last in on_time {
    every length: Int {
      if is_run(on_time, last, length) { length <= result }
    }
  }

  var best = 0
  for day in on_time {
    if not has(on_time, day + 1) { best = max(best, run_ending(on_time, day)) }
  }

  prove every last in on_time { is_within(on_time, last, best) } by {
    a_run_is_within_its_end(on_time, last, best)
  }

  best
}

// Whether no run that ends with this date is longer than the limit.
spec fn is_within(on_time: Set<DayNumber>, last: Int, limit: Int) -> Bool {
  any day in last - limit..=last { not holds(on_time, day) }
}

// Any run goes on to a date where it stops, so it's enough to measure from those.
proof fn a_run_is_within_its_end(on_time: Set<DayNumber>, last: Int, limit: Int) {
  require holds(on_time, last)
  require every end in on_time { holds(on_time, end + 1) or is_within(on_time, end, limit) }
  claim is_within(on_time, last, limit)
  decreases 3_000_000 - last

  if holds(on_time, last + 1) { a_run_is_within_its_end(on_time, last + 1, limit) }
}

// With a date that hasn't come, the streak's run begins no later and ends no sooner.
pub proof fn a_later_date_only_adds(
  on_time: Set<DayNumber>,
  more: Set<DayNumber>,
  later: DayNumber,
  now: LocalTime,
) {
  require later > now.today
  require every day: DayNumber { more.has(day) == (on_time.has(day) or day == later) }
  claim current(more, now) >= current(on_time, now)

  if latest_come(on_time, now) is some(latest) {
    last = end_of_run(on_time, latest)
    further = end_of_run(more, latest)
    prove every day: Int { not holds(on_time, day) or holds(more, day) }
    prove further - run_ending(more, further) <= last - run_ending(on_time, last)
  }
}
