// Plays a night to its end by answering the riddles. This shows that every night can be finished,
// and it sets each night's par. Every move goes through `moves.play`, as a player's do.
import ./letters { Letter, copies }
import ./moves
import ./night { Night, depth_limit }
import ./plans { Plan }
import ./room { in_rack, in_slots, smallest_size }

// Wakes the sleeper from any position at all, by the moves that a player has.
pub fn wake(edit night: Night) {
  claim night.is_awake() and night.plan == old night.plan
  claim terminates
  claim never panics except ["deep recursion"]

  // A player can't start afresh before waking, so nor may the solver.
  claim never uses Night.new

  while night.depth() > 0 { _ = moves.play(edit night, :abandon) }
  answer_riddle(edit night)
}

// How many dreams it takes to wake by answering every riddle.
pub fn par(plan: Plan) -> Int {
  var night = Night(plan)
  wake(edit night)
  night.current.memories().size
}

// Answers the current room's riddle, by dreaming for each letter that it lacks.
pub fn answer_riddle(edit night: Night) {
  claim night.current.is_answered() and night.current.riddle == old night.current.riddle
  claim night.above == old night.above
  claim terminates
  decreases depth_limit - night.depth()

  lay_what_there_is(edit night)
  spec laid = night
  answer = copy night.current.riddle.answer
  for gap, wanted in answer {
    invariant night.above == laid.above and night.current.riddle == laid.current.riddle
    invariant every slot in 0..gap { night.current.is_right(slot) }
    invariant every slot in gap..answer.size {
      night.current.slots[slot] == laid.current.slots[slot]
    }

    if not night.current.is_gap(gap) { continue }
    _ = moves.play(edit night, :dream(gap))
    answer_riddle(edit night)
    slot = night.current.riddle.answer.find(wanted) else panic("a dream has the wanted letter")
    _ = moves.play(edit night, :carry(slot))
  }
}

// Lays each letter of the answer that the room has. In the deepest room, that's all of them.
fn lay_what_there_is(edit night: Night) {
  claim night.above == old night.above and night.current.riddle == old night.current.riddle
  claim every slot in 0..night.current.size() {
    night.current.is_right(slot) or night.can_dream(slot)
  }

  if not moves.play(edit night, :clear) { return }  // The sleeper is already awake.
  answer = copy night.current.riddle.answer
  for slot, letter in answer {
    invariant night.above == old night.above and night.current.riddle == old night.current.riddle
    invariant every done in 0..slot { night.current.is_right(done) or night.can_dream(done) }
    invariant every rest in slot..answer.size { night.current.is_gap(rest) }
    invariant if answer.size == smallest_size {
      every needed: Letter {
        in_rack(night.current.rack, needed) >= copies(answer[slot..], needed)
      }
    }

    lay_if_there(edit night, letter, slot)
  }
}

fn lay_if_there(edit night: Night, letter: Letter, gap: Int) {
  proved require night.current.is_gap(gap)
  spec before = old night.current
  claim night.above == old night.above and night.current.is_rearranged(before)
  claim night.current.slots[gap]?.letter
    == if in_rack(before.rack, letter) > 0 { some(letter) } else { none }
  claim night.current.slots == before.slots.with_item_at(gap, night.current.slots[gap])

  id = night.current.rack.first_where(tile => tile.letter == letter)?.id else return
  _ = moves.play(edit night, :lay(id, gap))
}
