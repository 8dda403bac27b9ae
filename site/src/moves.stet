// Everything that a player can do to a night. A night is saved as the list of its moves.
import json { Json }
import ./dreams
import ./night { Night, Waiting, dream_behind }
import ./room { Room, in_rack }

pub type Move =
  | lay(tile: Int, slot: Int)
  | lift(slot: Int)
  | clear
  | whisper(gap: Int)
  | dream(gap: Int)
  | abandon
  | carry(slot: Int)

Move is Json

// Makes the move if the rules allow it, and returns whether they did.
pub fn play(edit night: Night, move: Move) -> Bool {
  claim result or identical(night, old night)
  claim night.plan == old night.plan

  // Only the current room is ever changed, or the one directly above it when a dream ends.
  claim every depth in 0..min(night.depth(), old night.depth()) {
    night.above[depth] == (old night.above)[depth]
  }

  claim night.depth() == old night.depth() + if result { move.descent() } else { 0 }

  // No move within a room makes, loses or alters a tile, so the room remembers the same dreams.
  claim if move.descent() == 0 { night.current.is_rearranged(old night.current) }
  claim if move.descent() == 0 { night.current.remembered() == old night.current.remembered() }

  claim result == is_allowed(old night, move)
  claim if result { has_effect(old night, move, night) }
  claim if result and move is :dream(gap) {
    night.current
      == dream_behind(night.plan, old night.current.riddle.answer, old night.current.word(), gap)
  }

  claim never panics
  claim terminates

  if night.is_awake() { return false }
  match move {
    :lay(id, slot) if has_slot(night, slot) => {
      index = night.current.rack.find_where(tile => tile.id == id) else return false
      proof room.id_names_one_tile(night.current, id)
      night.lay(index, slot)
    }
    :lift(slot) if has_slot(night, slot) => night.lift(slot)
    :clear => night.clear()
    :whisper(gap) if night.current.can_whisper(gap) => night.whisper(gap)
    :dream(gap) if night.can_dream(gap) => night.dream(gap)
    :abandon if night.depth() > 0 => night.abandon()
    :carry(slot) if night.can_carry() and has_slot(night, slot) => night.carry(slot)
    else => return false
  }

  prove if move.descent() == 0 { night.current.remembered() == old night.current.remembered() } by {
    room.rearranging_keeps_dreams(old night.current, night.current)
  }

  true
}

// Whether the rules allow a move. It reads the rooms itself, and not through the checks that `play`
// makes, so that a slip in one of those is caught.
pub spec fn is_allowed(night: Night, move: Move) -> Bool {
  (room, depth) = (night.current, night.above.size)
  is_asleep = depth > 0 or not room.is_answered()
  match move {
    :lay(id, slot) =>
      is_asleep and 0 <= slot < room.slots.size and (any tile in room.rack { tile.id == id })
    :lift(slot) => is_asleep and 0 <= slot < room.slots.size
    :clear => is_asleep
    :whisper(gap) => room.is_gap(gap) and not room.whispered.has(gap)
    :dream(gap) => room.is_gap(gap) and depth < 3
    :abandon => depth > 0
    :carry(slot) => depth > 0 and room.is_spelled() and 0 <= slot < room.slots.size
  }
}

// Whether `after` is what an allowed move makes of `before`.
pub spec fn has_effect(before: Night, move: Move, after: Night) -> Bool {
  (was, now) = (before.current, after.current)
  match move {
    :lay(id, slot) => (every tile in was.rack { tile.id != id or now.slots[slot] == tile })
      and keeps_all_but(slot, was, now)
    :lift(slot) => now.slots[slot] is none and keeps_all_but(slot, was, now)
    :clear => (every slot in now.slots { slot is none }) and now.whispered == was.whispered
    :whisper(gap) =>
      now.whispered == was.whispered + [gap] and now.slots == was.slots and now.rack == was.rack
    :dream(gap) => opens_its_dream(before, gap, after)
    :abandon => before.above.last()?.room == now
    :carry(slot) => returns_one_letter(before, slot, after)
  }
}

spec fn keeps_all_but(slot: Int, was: Room, now: Room) -> Bool {
  now.whispered == was.whispered
    and every other in 0..now.slots.size { other == slot or now.slots[other] == was.slots[other] }
}

// Whether the room now waits untouched above a dream, which has an empty word, the unfinished
// word's letters on its rack, and the gap's letter both in its answer and on its rack.
spec fn opens_its_dream(before: Night, gap: Int, after: Night) -> Bool {
  (room, dream) = (before.current, after.current)
  after.above == before.above + [Waiting { room, gap }]
    and (every slot in dream.slots { slot is none })
    and dream.whispered == []
    and dreams.inherits(dream.rack, room.word())
    and dream.riddle.answer.has(room.riddle.answer[gap])
    and in_rack(dream.rack, room.riddle.answer[gap]) > 0
}

// Whether the room above a dream now has that slot's letter in its gap, remembers the dream, and is
// otherwise as it was.
spec fn returns_one_letter(before: Night, slot: Int, after: Night) -> Bool {
  before.above.last() is some(parent)
    and before.current.slots[slot] is some(tile)
    and after.current.has_received(parent.room, parent.gap, tile.letter)
    and after.current.remembers(parent.room, before.current, slot)
}

fn has_slot(night: Night, slot: Int) -> Bool { 0 <= slot < night.current.size() }

// How many levels deeper the move takes the sleeper.
pub fn Move.descent(self) -> Int {
  match self {
    :dream(_) => 1
    :abandon | :carry(_) => -1
    :lay(_, _) | :lift(_) | :clear | :whisper(_) => 0
  }
}
