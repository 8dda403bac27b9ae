// A night as one tab is playing it, with the question that's asked before carried letters are lost.
// The question is kept with the night, so it can't outlast the dream that it's about.
import ./moves { Move }
import ./night { Night }
import ./playthrough { Playthrough }

pub type Sitting { pub readonly played: Playthrough, pub readonly is_asking: Bool = false }
  claim if @is_asking { has_work_to_lose(@played.night) }

// Whether the sleeper is in a dream that holds a letter from a deeper one, in its word or on its
// rack.
pub spec fn has_work_to_lose(night: Night) -> Bool {
  room = night.current
  is_on_rack = any tile in room.rack { tile.origin is :borrowed(_) }
  is_in_word = any slot in room.slots { slot?.origin is some(:borrowed(_)) }
  night.above.size > 0 and (is_on_rack or is_in_word)
}

pub fn Sitting.new(take played: Playthrough) -> Sitting {
  claim result.played == played and not result.is_asking

  Sitting { played }
}

// Makes the move if the rules allow it, and returns whether it was made. One that would lose a
// carried letter opens the question instead, and none is made while that's open.
pub fn Sitting.play(edit self, move: Move, is_joined: Bool = false) -> Bool {
  spec before = old @played.night
  claim @is_asking == (old @is_asking or (move is :abandon and has_work_to_lose(before)))
  claim result == (not @is_asking and moves.is_allowed(before, move))
  claim @played.history == if result { old @played.history + [move] } else { old @played.history }
  claim if result { moves.has_effect(before, move, @played.night) } else { @played == old @played }

  // A dream that holds a carried letter ends here only by being finished.
  claim if has_work_to_lose(before) and @played.night.depth() < before.depth() { move is :carry(_) }

  if move is :abandon and @played.night.depth() > 0 and @played.night.current.carried_count() > 0 {
    @is_asking = true
  }

  not @is_asking and @played.play(move, is_joined: is_joined)
}

pub fn Sitting.stay(edit self) {
  claim identical(@played, old @played) and not @is_asking

  @is_asking = false
}

// Leaves the dream that the question is about. Returns false if nothing was being asked.
pub fn Sitting.leave(edit self) -> Bool {
  claim result == old @is_asking and not @is_asking
  claim @played.history
    == if result { old @played.history + [:abandon] } else { old @played.history }
  claim if result {
    moves.has_effect(old @played.night, :abandon, @played.night)
  } else {
    @played == old @played
  }

  replace(edit @is_asking, false) and @played.play(:abandon)
}

// Takes back the last move, and returns whether it could. It can't while the question is open.
pub fn Sitting.undo(edit self) -> Bool {
  claim result == (not old @is_asking and old @played.can_undo())
  claim if result {
    (old @played).was_different_at(@played.history.size)
  } else {
    identical(self, old self)
  }

  claim @is_asking == old @is_asking

  not @is_asking and @played.undo()
}
