// Every way to play a night by its riddles, laying all that the rack allows before each dream.
import ./letters { Letter }
import ./moves { Move }
import ./night { Night }
import ./plans { Plan }
import ./playthrough { Playthrough }

// The words of the journal at the end of each route. Routes differ in which gap is dreamed next,
// in where a tile goes if its letter comes twice, and in which missing letter is carried back.
pub fn journals(plan: Plan) -> List<List<Text>> {
  ways_to_answer(Night(plan)).map(night => {
    night.current.memories().map(memory => letters.capitals(memory.word))
  })
}

fn ways_to_answer(night: Night) -> List<Night> {
  answer = night.current.riddle.answer
  lacking = letters.lacking(answer, night.current.tiles().map(tile => tile.letter))
  var ends = List<Night>()
  for gaps in ways_to_leave_gaps(answer, lacking) {
    laid = lay_around(night, gaps)
    if gaps.is_empty() { ends.push(laid) }
    for gap in gaps {
      ends += ways_through(laid, gap, lacking).flat_map(ways_to_answer)
    }
  }

  ends
}

// Each set of slots whose letters are just the lacking ones.
fn ways_to_leave_gaps(answer: [Letter], lacking: [Letter]) -> List<List<Int>> {
  var sets: List<List<Int>> = [[]]
  for slot in 0..answer.size { sets += sets.map(set => set + [slot]) }
  sets.filter(set => set.map(slot => answer[slot]).sorted() == lacking.sorted())
}

fn lay_around(take night: Night, gaps: [Int]) -> Night {
  if night.is_awake() { return night }
  expect moves.play(edit night, :clear)
  for slot, letter in copy night.current.riddle.answer {
    if gaps.has(slot) { continue }
    id = night.current.rack.first_where(tile => tile.letter == letter)?.id else panic("it's there")
    expect moves.play(edit night, :lay(id, slot))
  }

  night
}

// Each way to come back from this gap's dream with a letter that the room lacks.
fn ways_through(take night: Night, gap: Int, lacking: [Letter]) -> List<Night> {
  expect moves.play(edit night, :dream(gap))
  var returns = List<Night>()
  for answered in ways_to_answer(night) {
    for letter in Set.of(lacking) {
      slot = answered.current.word().find(letter) else continue
      var back = answered
      expect moves.play(edit back, :carry(slot))
      returns.push(back)
    }
  }

  returns
}

// The moves of one such route, which always dreams the first gap.
pub fn plainest(plan: Plan) -> List<Move> {
  var played = Playthrough(plan, [])
  while not played.night.is_awake() { expect played.play(next_move(played.night)) }
  played.history
}

fn next_move(night: Night) -> Move {
  (room, answer) = (night.current, night.current.riddle.answer)
  if room.is_full() and night.above.last() is some(waiting) {
    return :carry(answer.find(waiting.room.riddle.answer[waiting.gap]) else panic("it's offered"))
  }

  gaps = List.filled_by(room.size(), slot => slot).filter(slot => room.is_gap(slot))
  for gap in gaps {
    if room.rack.first_where(tile => tile.letter == answer[gap]) is some(tile) {
      return :lay(tile.id, gap)
    }
  }

  :dream(gaps[0])
}
