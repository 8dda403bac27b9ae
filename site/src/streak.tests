// Day 1 stands for 1 March.
fn morning_of(today: DayNumber) -> LocalTime { LocalTime { today, is_before_noon: true } }

fn afternoon_of(today: DayNumber) -> LocalTime { LocalTime { today, is_before_noon: false } }

fn days(numbers: [DayNumber]) -> Set<DayNumber> { Set.of(numbers) }

test "a date can be on time until noon on the following day" {
  expect can_be_on_time(3, each(afternoon_of(2), morning_of(3), afternoon_of(3), morning_of(4)))
  expect not can_be_on_time(3, each(afternoon_of(4), morning_of(5)))
}

test "a streak lasts until the date after it can't be on time" {
  expect current(days([1, 2]), morning_of(4)) == 2 and current(days([1, 2]), afternoon_of(4)) == 0
  expect current(days([]), morning_of(4)) == 0 and longest(days([])) == 0
}

test "a streak ends at the latest date, and a date between two runs joins them" {
  expect current(days([1, 2, 4]), morning_of(4)) == 1 and longest(days([1, 2, 4])) == 2
  expect current(days([1, 2, 4, 3]), morning_of(4)) == 4 and longest(days([1, 2, 4, 3])) == 4
}

test "a streak may go on into dates that haven't come, but can't be made of them alone" {
  expect current(days([7, 8, 9]), afternoon_of(each(7, 8, 9))) == 3
  expect current(days([7, 8, 9]), afternoon_of(each(1, 6))) == 0
}

test "a date that's a year ahead doesn't hold a streak back" {
  expect current(days([9, 375, 10, 11, 12]), afternoon_of(12)) == 4
}

type Small = Int where 0 <= it <= 11

test "the runs are those of a row of ticks" (ticked: List<Small>, today: Small, is_early: Bool) {
  row = List.filled_by(12, day => if ticked.any(tick => tick == day) { "x" } else { " " }).join("")
  runs = row.words().list().map(run => Int(run.size))
  hours = 24 * today + if is_early { 11 } else { 12 }

  // The row is cut at the first space after the last tick that has come.
  come = row.bytes[..today + 1].find_last('x')
  cut = come.map(tick => tick + row.bytes[tick..].cut(' ').0.size) else 0
  is_alive = come is not none and hours < 24 * (cut + 1) + 12
  on_time = days(ticked.map(day => DayNumber(day)))
  expect longest(on_time) == (runs.max() else 0)
  expect current(on_time, LocalTime { today, is_before_noon: is_early })
    == if is_alive { row.bytes[..cut].words().list().last()?.size else 0 } else { 0 }
}
