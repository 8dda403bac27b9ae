// What each night has in store. There are 28 numbered nights, and a dated one for every date.
import random
import time { Date, DayNumber }
import ./letters { Letter }
import ./riddles { Riddle }
import ./room { Room, Tile }

// The sleeper's own word has this many letters, and each dream's has one fewer than the last.
pub const bedroom_size = 6

// `missing` is what the bedside rack is short of, and `seed` shuffles the rest. The dreams at the
// first two depths are short of `first_gaps` and `second_gaps` letters, and the deepest of none.
pub data Plan {
  // No two nights have the same number, and a night's progress is saved under it. The numbered
  // nights count from 1, and a dated night has its date's day number.
  number: Int,
  seed: Int,
  riddle: Riddle,
  missing: List<Letter>,
  first_gaps: Size,
  second_gaps: Size,
} where riddle.answer.size == bedroom_size

const numbered_source: Str = embed "words/numbered_nights.txt"
pub const numbered: List<Plan> = parse_all(numbered_source)

// The day number of 1 January 2027, which is the first date that has a night.
pub const first_day = 20_819

// The dated nights go round this list. It's a whole number of weeks, so a weekday keeps its par.
const dated_source: Str = embed "words/dated_nights.txt"
const dated_cycle: List<Plan> = parse_all(dated_source)

fn parse_all(text: Str) -> List<Plan> {
  var plans = List<Plan>()
  for index, line in text.lines() {
    plans.push(parse(index + 1, line) else panic("a night in words/ can't be read"))
  }

  plans
}

// Reads a line such as "w | 1 | 0 | pillow It's full of feathers".
fn parse(number: Int, line: Str) -> Plan? {
  [missing, first_gaps, second_gaps, riddle] = line.split_text(" | ").list() else return none
  Plan {
    number,
    seed: number,
    riddle: riddles.parse(riddle),
    missing: try letters.from_text(missing),
    first_gaps: try Size.of(try first_gaps.to_int()),
    second_gaps: try Size.of(try second_gaps.to_int()),
  }
}

// The night that has this number, whether it's a numbered night or a dated one.
pub fn with_number(number: Int) -> Plan? {
  if 1 <= number <= numbered.size { numbered[number - 1] } else { on_day(try DayNumber.of(number)) }
}

pub fn dated(date: Date) -> Plan? {
  claim (result is none) == (date.day_number() < first_day)

  // Its number is its date's alone, and leads back to it.
  claim if result is some(plan) {
    plan.number == date.day_number()
      and plan.number > numbered.size
      and with_number(plan.number) == plan
  }

  on_day(date.day_number())
}

fn on_day(day: DayNumber) -> Plan? {
  if day < first_day { return none }
  Plan { ..dated_cycle[(day - first_day) % dated_cycle.size], number: day }
}

// This is none for a numbered night.
pub fn Plan.date(self) -> Date? {
  if @number < first_day { return none }
  Date.from_day_number(try DayNumber.of(@number))
}

pub fn Plan.gaps_at(self, depth: Int) -> Size {
  match depth {
    1 => @first_gaps
    2 => @second_gaps
    else => 0
  }
}

pub fn Plan.bedroom(self) -> Room {
  claim result.size() == bedroom_size and result.riddle == @riddle

  var present = letters.lacking(@riddle.answer, @missing)
  var rng = random.new(@seed)
  rng.shuffle(edit present)
  Room(@riddle, List.filled_by(present.size, id => Tile {
    id,
    letter: present[id],
    origin: :bedside,
  }))
}
