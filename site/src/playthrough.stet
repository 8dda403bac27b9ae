// A night, together with the moves that led to it. The night is shown, and the moves are saved.
import ./moves { Move }
import ./night { Night }
import ./plans { Plan }

pub type Playthrough {
  pub readonly night: Night,
  pub readonly history: List<Move>,
  // The places in the history whose moves go with the one before, as the parts of a drag do.
  pub readonly joined: Set<Int>,
  // These have left the history, but can't be unheard.
  pub readonly undone_whispers: Size,
}
  claim @night == replayed(@night.plan, @history)

// What these moves make of a night's start. One that the rules refuse is passed over.
pub spec fn replayed(plan: Plan, history: [Move]) -> Night {
  last = history.last() else return Night(plan)
  after(replayed(plan, history[..history.size - 1]), last)
}

fn after(take night: Night, move: Move) -> Night {
  _ = moves.play(edit night, move)
  night
}

// Saved moves go through the rules again, so not even an edited diary can break them.
pub fn Playthrough.new(
  plan: Plan,
  take history: List<Move>,
  take joined: Set<Int> = Set(),
  undone_whispers: Size = 0,
) -> Playthrough {
  claim result.night.plan == plan and result.history == history
  claim result.joined == joined and result.undone_whispers == undone_whispers

  var night = Night(plan)
  for done, move in history {
    invariant night.plan == plan and night == replayed(plan, history[..done])

    _ = moves.play(edit night, move)
  }

  Playthrough { night, history, joined, undone_whispers }
}

// Makes the move if the rules allow it, and returns whether they did. One that's joined is undone
// together with the move before it.
pub fn Playthrough.play(edit self, move: Move, is_joined: Bool = false) -> Bool {
  claim result == moves.is_allowed(old @night, move) and @night == after(old @night, move)
  claim @history == if result { old @history + [move] } else { old @history }
  claim if result { @joined.has(old @history.size) == is_joined } else { identical(self, old self) }
  claim every place in 0..old @history.size { @joined.has(place) == (old @joined).has(place) }
  claim @whispers() == old @whispers() + Int(result and move is :whisper(_))

  if not moves.play(edit @night, move) { return false }
  if is_joined { @joined.add(@history.size) } else { @joined.swap_remove(@history.size) }
  @history.push(move)
  true
}

// Every whisper that has been heard, even if it was undone or its dream was left.
pub fn Playthrough.whispers(self) -> Int { whispers_in(@history) + @undone_whispers }

fn whispers_in(history: [Move]) -> Int { history.count(move => move is :whisper(_)) }

// Whether one of the player's moves begins at this place, and the night was different before it.
pub spec fn Playthrough.was_different_at(self, place: Int) -> Bool {
  0 <= place < @history.size
    and (place == 0 or not @joined.has(place))
    and replayed(@night.plan, @history[..place]) != @night
}

// Whether the sleeper is asleep, and has made a move that changed something.
pub fn Playthrough.can_undo(self) -> Bool {
  claim result
    == (not @night.is_awake() and any place in 0..@history.size { @was_different_at(place) })

  // Undo never stops short of the night's start.
  claim result or @night.is_awake() or @night == Night(@night.plan)

  // The start is nearly always different from now, which saves replaying the night.
  not @night.is_awake() and (@night != Night(@night.plan) or @last_change() is not none)
}

// Takes back the last move that changed something, and returns whether it could.
pub fn Playthrough.undo(edit self) -> Bool {
  spec before = old self
  claim result == before.can_undo() and (result or identical(self, before))
  claim @night.plan == before.night.plan and @history == before.history[..@history.size]
  claim if result { before.was_different_at(@history.size) }
  claim every place in @history.size + 1..before.history.size { not before.was_different_at(place) }

  // The moves that are left will be undone just as they would have been.
  claim every place in 0..@history.size { @joined.has(place) == before.joined.has(place) }

  // Undo can't be used to hear a letter for nothing, and doesn't count as a whisper either.
  claim @whispers() == before.whispers()

  if @night.is_awake() { return false }
  kept = @last_change() else return false
  joined = @joined.filter(place => place < kept)
  undone_whispers = @undone_whispers + whispers_in(@history[kept..])
  self = Playthrough(
    @night.plan,
    copy @history[..kept],
    joined: joined,
    undone_whispers: undone_whispers,
  )
  true
}

// The place in the history where the last move that changed something begins. The rules allow some
// that don't, such as lifting from a gap, or dragging a tile to where it was.
fn Playthrough.last_change(self) -> Int? {
  claim if result is some(place) { @was_different_at(place) }
  claim every place in (result else -1) + 1..@history.size { not @was_different_at(place) }

  var night = Night(@night.plan), found: Int? = none
  for place, move in @history {
    invariant night == replayed(@night.plan, @history[..place])

    if (place == 0 or not @joined.has(place)) and night != @night { found = place }
    _ = moves.play(edit night, move)
  }

  found
}
