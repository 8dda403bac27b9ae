// Where the next letter goes. The cursor rests on a gap for as long as the word has one.
import ./night { Night }
import ./room { Room }

// The first gap after this slot, going round to the start of the word. With no gaps, it's the slot.
pub fn next_gap(room: Room, slot: Int) -> Int {
  claim if room.is_full() { result == slot } else { room.is_gap(result) }

  size = room.size()
  for step in 1..=size {
    invariant every gap in 0..size {
      not room.is_gap(gap) or (gap - slot - 1).floor_mod(size) + 1 >= step
    }

    candidate = (slot + step).floor_mod(size)
    if room.is_gap(candidate) { return candidate }
  }

  slot
}

pub fn previous_gap(room: Room, slot: Int) -> Int {
  claim if room.is_full() { result == slot } else { room.is_gap(result) }

  size = room.size()
  for step in 1..=size {
    invariant every gap in 0..size {
      not room.is_gap(gap) or (slot - gap - 1).floor_mod(size) + 1 >= step
    }

    candidate = (slot - step).floor_mod(size)
    if room.is_gap(candidate) { return candidate }
  }

  slot
}

pub fn first_gap(room: Room) -> Int { next_gap(room, room.size() - 1) }

// The gap that an undone move had filled or dreamed, or else the first. `undone` is the night as
// that move had left it.
pub fn after_undo(night: Night, undone: Night) -> Int {
  if undone.above.get(night.depth()) is some(waiting) { return waiting.gap }
  if undone.depth() == night.depth() {
    for slot in 0..night.current.size() {
      if night.current.is_gap(slot) and not undone.current.is_gap(slot) { return slot }
    }
  }

  first_gap(night.current)
}

// Backspace undoes typing, so it takes the last tile, or steps back over a gap that was left.
pub fn slot_to_erase(room: Room, cursor: Int) -> Int {
  last_tile = room.slots.find_last_where(slot => slot is not none) else 0
  max(last_tile, cursor - 1)
}
