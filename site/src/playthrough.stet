// A night, together with the moves that led to it. The night is shown, and the moves are saved.
import ./moves { Move }
import ./night { Night }
import ./plans { Plan }

pub type Playthrough { pub readonly night: Night, pub readonly history: List<Move> }
  claim @night == replayed(@night.plan, @history)

// What these moves make of a night's start. One that the rules refuse is passed over.
pub spec fn replayed(plan: Plan, history: [Move]) -> Night {
  last = history.last() else return Night(plan)
  after(replayed(plan, history[..history.size - 1]), last)
}

fn after(take night: Night, move: Move) -> Night {
  _ = moves.play(edit night, move)
  night
}

// Saved moves go through the rules again, so not even an edited diary can break them.
pub fn Playthrough.new(plan: Plan, take history: List<Move>) -> Playthrough {
  claim result.night.plan == plan and result.history == history

  var night = Night(plan)
  for done, move in history {
    invariant night.plan == plan and night == replayed(plan, history[..done])

    _ = moves.play(edit night, move)
  }

  Playthrough { night, history }
}

// Makes the move if the rules allow it, and returns whether they did.
pub fn Playthrough.play(edit self, move: Move) -> Bool {
  claim result == moves.is_allowed(old @night, move) and @night == after(old @night, move)
  claim @history == if result { old @history + [move] } else { old @history }

  if not moves.play(edit @night, move) { return false }
  @history.push(move)
  true
}
