// Everything that a player can do to a night. A night is saved as the list of its moves.
import json { Json }
import ./night { Night }
import ./room

pub type Move =
  | lay(tile: Int, slot: Int)
  | lift(slot: Int)
  | clear
  | whisper(gap: Int)
  | dream(gap: Int)
  | abandon
  | carry(slot: Int)

Move is Json

// Makes the move if the rules allow it, and returns whether they did.
pub fn play(edit night: Night, move: Move) -> Bool {
  claim result or identical(night, old night)
  claim night.plan == old night.plan

  // Only the current room is ever changed, or the one directly above it when a dream ends.
  claim every depth in 0..min(night.depth(), old night.depth()) {
    night.above[depth] == (old night.above)[depth]
  }

  claim night.depth() == old night.depth() + if result { move.descent() } else { 0 }

  // No move within a room makes, loses or alters a tile, so the room remembers the same dreams.
  claim if move.descent() == 0 { night.current.is_rearranged(old night.current) }
  claim if move.descent() == 0 { night.current.remembered() == old night.current.remembered() }
  claim if move is :dream(gap) { result == old night.can_dream(gap) }
  claim if move is :abandon { result == (old night.depth() > 0) }
  claim if move is :carry(slot) {
    result
      == (old night.depth() > 0
        and old night.current.is_spelled()
        and 0 <= slot < old night.current.size())
  }

  claim if result and move is :carry(slot) { returns_one_letter(old night, slot, night) }
  claim never panics

  match move {
    :lay(id, slot) if has_slot(night, slot) => {
      index = night.current.rack.find_where(tile => tile.id == id) else return false
      night.lay(index, slot)
    }
    :lift(slot) if has_slot(night, slot) => night.lift(slot)
    :clear => night.clear()
    :whisper(gap) if night.current.can_whisper(gap) => night.whisper(gap)
    :dream(gap) if night.can_dream(gap) => night.dream(gap)
    :abandon if night.depth() > 0 => night.abandon()
    :carry(slot) if night.can_carry() and has_slot(night, slot) => night.carry(slot)
    else => return false
  }

  prove if move.descent() == 0 { night.current.remembered() == old night.current.remembered() } by {
    room.rearranging_keeps_dreams(old night.current, night.current)
  }

  true
}

// Whether the room above a dream now has that slot's letter in its gap, remembers the dream, and is
// otherwise as it was.
spec fn returns_one_letter(before: Night, slot: Int, after: Night) -> Bool {
  before.above.last() is some(parent)
    and before.current.slots[slot] is some(tile)
    and after.current.has_received(parent.room, parent.gap, tile.letter)
    and after.current.remembers(parent.room, before.current, slot)
}

fn has_slot(night: Night, slot: Int) -> Bool { 0 <= slot < night.current.size() }

// How many levels deeper the move takes the sleeper.
pub fn Move.descent(self) -> Int {
  match self {
    :dream(_) => 1
    :abandon | :carry(_) => -1
    :lay(_, _) | :lift(_) | :clear | :whisper(_) => 0
  }
}
