import random { Rng }
import ./letters
import ./plans
import ./solver

fn first_night() -> Night { Night(plans.numbered[0]) }

// Lays the answer's letters that are on the rack, and leaves gaps for the rest.
fn lay_answer(edit night: Night) {
  for slot, letter in copy night.current.riddle.answer {
    tile = night.current.rack.first_where(tile => tile.letter == letter) else continue
    expect play(edit night, :lay(tile.id, slot))
  }
}

test "a dream's rack is the unfinished word and three strange letters" {
  var night = first_night()
  lay_answer(edit night)
  expect play(edit night, :dream(5))
  rack = letters.capitals(night.current.rack.map(tile => tile.letter))
  expect rack.starts_with("PILLO") and rack.size == 8 and rack.has('W')
}

test "moves that the rules don't allow are refused" {
  var night = first_night()
  lay_answer(edit night)
  move = each(
    Move.abandon,
    :carry(0),
    :dream(0),
    :dream(6),
    :dream(-1),
    :lift(6),
    :lay(9, 5),
    :lay(0, 5),
  )
  expect not play(edit night, move)
}

test "an unfinished dream gives nothing, and the deepest can't dream" {
  var night = first_night()
  for _ in 0..3 {
    expect play(edit night, :dream(0))
    expect not play(edit night, :carry(0))
  }

  expect not play(edit night, :dream(0))
}

test "nothing moves once the sleeper is awake" {
  var night = first_night()
  solver.wake(edit night)
  expect not play(edit night, each(Move.lift(0), :clear, :dream(0), :whisper(0), :abandon))
}

test "a room's twentieth tile is laid like its first" {
  var night = first_night()
  for id in 5..20 {
    expect play(edit night, :dream(5))
    solve_backward(edit night)
    expect play(edit night, :carry(0)) and play(edit night, :lift(5))
    expect play(edit night, :lay(id, 0)) and night.current.slot_of(id) == 0
  }
}

// Plays as a person would, but takes the gaps from right to left, which the solver doesn't.
fn solve_backward(edit night: Night) {
  lay_answer(edit night)
  for gap, wanted in reverse copy night.current.riddle.answer {
    if not night.current.is_gap(gap) { continue }
    expect play(edit night, :dream(gap))
    solve_backward(edit night)
    expect play(edit night, :carry(night.current.word().find(wanted) else -1))
  }
}

test "every night can be won at par with its gaps in the other order" {
  var night = Night(each(plans.numbered))
  solve_backward(edit night)
  expect night.is_awake() and night.current.memories().size == solver.par(night.plan)
}

// Lays what the rack has and then dreams the rest, both in any order, as a person might.
fn solve_in_any_order(edit night: Night, edit rng: Rng) {
  answer = copy night.current.riddle.answer
  var slots = List.filled_by(answer.size, slot => slot)
  rng.shuffle(edit slots)
  for slot in slots {
    tile = night.current.rack.first_where(tile => tile.letter == answer[slot]) else continue
    expect play(edit night, :lay(tile.id, slot))
  }

  rng.shuffle(edit slots)
  for gap in slots {
    if not night.current.is_gap(gap) { continue }
    expect play(edit night, :dream(gap))
    solve_in_any_order(edit night, edit rng)
    expect play(edit night, :carry(night.current.word().find(answer[gap]) else -1))
  }
}

test "answering the riddles makes par, whichever gaps are left and taken first" (seed: u16) {
  var rng = random.new(Int(seed))
  var night = Night(plans.numbered[rng.below(plans.numbered.size)])
  solve_in_any_order(edit night, edit rng)
  expect night.is_awake() and night.current.memories().size == solver.par(night.plan)
}

// Lays the whole rack in any order around a gap, and dreams it.
fn dream_of_shuffled_rack(edit night: Night, gap: Int, edit rng: Rng) {
  var slots = List.filled_by(night.current.size(), slot => slot).filter(slot => slot != gap)
  rng.shuffle(edit slots)
  for id in 0..night.current.rack.size { expect play(edit night, :lay(id, slots[id])) }
  expect play(edit night, :dream(gap))
}

test "a gap's riddle and strange letters don't depend on where the letters were laid" (seed: u16) {
  var rng = random.new(Int(seed))
  plan = plans.numbered[rng.below(plans.numbered.size)]
  gap = rng.below(plans.bedroom_size)
  var first = Night(plan), second = Night(plan)
  inherited = first.current.rack.size
  dream_of_shuffled_rack(edit first, gap, edit rng)
  dream_of_shuffled_rack(edit second, gap, edit rng)
  expect first.current.riddle == second.current.riddle
  expect first.current.rack[inherited..] == second.current.rack[inherited..]
}
