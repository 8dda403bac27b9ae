import ./routes
import ./solver

test "there are 28 numbered nights, with a different word for each" {
  expect Set.of(numbered.map(plan => plan.riddle.answer)).size == 28
  expect with_number(0) is none and with_number(29) is none
  expect with_number(28)?.number == 28
}

test "the bedside rack is short of just the missing letters" {
  for plan in numbered + dated_cycle {
    rack = plan.bedroom().rack.map(tile => tile.letter)
    expect not plan.missing.is_empty()
    expect (rack + plan.missing).sorted() == plan.riddle.answer.sorted()
  }
}

fn date_of(text: Str) -> Date { Date.parse(text) else panic("it isn't a date") }

fn nights_between(first: Str, last: Str) -> List<Plan> {
  date_of(first).through(date_of(last)).map(date => dated(date) else panic("{date} has no night"))
}

test "the dated nights begin on 1 January 2027, and never end" {
  // 5 January 1970 has the day number 4, and isn't night 4.
  expect dated(date_of(each("2026-12-31", "1970-01-05", "0001-01-01"))) is none
  date = date_of(each("2027-01-01", "2028-02-29", "9999-12-31"))
  plan = dated(date) else panic("it has no night")
  expect plan.date() == date and with_number(plan.number) == plan
  expect numbered.all(night => night.date() is none)
}

test "no answer returns within 182 days, and none is a numbered night's" {
  (first, last) = each(("2027-01-01", "2027-07-01"), ("2027-03-01", "2027-08-29"))
  expect Set.of((nights_between(first, last) + numbered).map(plan => plan.riddle.answer)).size
    == 182 + 28
}

test "a night comes round again after 182 days, the same but for its number" {
  nights = nights_between("2027-01-01", "2031-01-01")
  for index, plan in nights[182..] {
    expect plan == Plan { ..nights[index], number: nights[index].number + 182 }
  }
}

test "each bedroom has a clue of its own, which doesn't give away its answer" {
  riddles = (numbered + dated_cycle).map(plan => plan.riddle)
  expect Set.of(riddles.map(riddle => riddle.clue)).size == riddles.size
  for riddle in riddles {
    expect not riddle.clue.upper_ascii().contains(letters.capitals(riddle.answer))
  }
}

test "every route by a dated night's riddles takes its weekday's par, and meets none twice" {
  set_time_limit(120s)
  for plan in nights_between("2027-01-01", "2027-07-01").chunks(14).list()[each(0..13)] {
    weekday = plan.date()?.weekday() else panic("it has a date")
    par = [3, 4, 5, 6, 6, 9, 10][weekday - 1]
    journals = routes.journals(plan)
    expect solver.par(plan) == par and not journals.is_empty()
    for words in journals { expect words.size == par and Set.of(words).size == par }
  }
}
