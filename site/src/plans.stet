// What each night of the month has in store.
import random
import ./letters { Letter }
import ./riddles { Riddle }
import ./room { Room, Tile }

// The sleeper's own word has this many letters, and each dream's has one fewer than the last.
pub const bedroom_size = 6

// `missing` is what the bedside rack is short of. The dreams at the first two depths are short of
// `first_gaps` and `second_gaps` letters, and the deepest dreams of none.
pub data Plan {
  number: Int,
  riddle: Riddle,
  missing: List<Letter>,
  first_gaps: Size,
  second_gaps: Size,
} where riddle.answer.size == bedroom_size

const source: Str = embed "words/nights.txt"
pub const all: List<Plan> = parse_all(source)

fn parse_all(text: Str) -> List<Plan> {
  var plans = List<Plan>()
  for index, line in text.lines() {
    plans.push(parse(index + 1, line) else panic("a night in nights.txt can't be read"))
  }

  plans
}

// Reads a line such as "w | 1 | 0 | pillow It's full of feathers".
fn parse(number: Int, line: Str) -> Plan? {
  [missing, first_gaps, second_gaps, riddle] = line.split_text(" | ").list() else return none
  Plan {
    number,
    riddle: riddles.parse(riddle),
    missing: try letters.from_text(missing),
    first_gaps: try Size.of(try first_gaps.to_int()),
    second_gaps: try Size.of(try second_gaps.to_int()),
  }
}

// The nights are numbered from 1.
pub fn numbered(number: Int) -> Plan? {
  if 1 <= number <= all.size { all[number - 1] } else { none }
}

pub fn Plan.gaps_at(self, depth: Int) -> Size {
  match depth {
    1 => @first_gaps
    2 => @second_gaps
    else => 0
  }
}

pub fn Plan.bedroom(self) -> Room {
  claim result.size() == bedroom_size and result.riddle == @riddle

  var present = letters.lacking(@riddle.answer, @missing)
  var rng = random.new(@number)
  rng.shuffle(edit present)
  Room(@riddle, List.filled_by(present.size, id => Tile {
    id,
    letter: present[id],
    origin: :bedside,
  }))
}
