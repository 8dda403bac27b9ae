// A night, together with the moves that led to it. The night is shown, and the moves are saved.
import ./moves { Move }
import ./night { Night }
import ./plans { Plan }

pub type Playthrough {
  pub readonly night: Night,
  pub readonly history: List<Move>,
  // The places in the history whose moves go with the one before, as the parts of a drag do.
  pub readonly joined: Set<Int>,
  // These have left the history, but can't be unheard.
  pub readonly undone_whispers: Size,
}
  claim @night == replayed(@night.plan, @history)

// What these moves make of a night's start. One that the rules refuse is passed over.
pub spec fn replayed(plan: Plan, history: [Move]) -> Night {
  last = history.last() else return Night(plan)
  after(replayed(plan, history[..history.size - 1]), last)
}

fn after(take night: Night, move: Move) -> Night {
  _ = moves.play(edit night, move)
  night
}

// Saved moves go through the rules again, so not even an edited diary can break them.
pub fn Playthrough.new(
  plan: Plan,
  take history: List<Move>,
  take joined: Set<Int> = Set(),
  undone_whispers: Size = 0,
) -> Playthrough {
  claim result.night.plan == plan and result.history == history
  claim result.joined == joined and result.undone_whispers == undone_whispers

  var night = Night(plan)
  for done, move in history {
    invariant night.plan == plan and night == replayed(plan, history[..done])

    _ = moves.play(edit night, move)
  }

  Playthrough { night, history, joined, undone_whispers }
}

// Makes the move if the rules allow it, and returns whether they did. One that's joined is undone
// together with the move before it.
pub fn Playthrough.play(edit self, move: Move, is_joined: Bool = false) -> Bool {
  claim result == moves.is_allowed(old @night, move) and @night == after(old @night, move)
  claim @history == if result { old @history + [move] } else { old @history }

  if not moves.play(edit @night, move) { return false }
  if is_joined { @joined.add(@history.size) } else { @joined.swap_remove(@history.size) }
  @history.push(move)
  true
}

// Every whisper that has been heard, even if it was undone or its dream was left.
pub fn Playthrough.whispers(self) -> Int { whispers_in(@history) + @undone_whispers }

fn whispers_in(history: [Move]) -> Int { history.count(move => move is :whisper(_)) }

// Whether the sleeper is asleep, and has made a move that changed something.
pub fn Playthrough.can_undo(self) -> Bool {
  // The start is nearly always different from now, which saves replaying the night.
  not @night.is_awake() and (@night != Night(@night.plan) or @last_change() is not none)
}

// Takes back the last move that changed something, and returns whether it could.
pub fn Playthrough.undo(edit self) -> Bool {
  if @night.is_awake() { return false }
  kept = @last_change() else return false
  joined = @joined.filter(place => place < kept)
  undone_whispers = @undone_whispers + whispers_in(@history[kept..])
  self = Playthrough(
    @night.plan,
    copy @history[..kept],
    joined: joined,
    undone_whispers: undone_whispers,
  )
  true
}

// The place in the history where the last move that changed something begins. The rules allow some
// that don't, such as lifting from a gap, or dragging a tile to where it was.
fn Playthrough.last_change(self) -> Int? {
  var night = Night(@night.plan), found: Int? = none
  for place, move in @history {
    if (place == 0 or not @joined.has(place)) and night != @night { found = place }
    _ = moves.play(edit night, move)
  }

  found
}
