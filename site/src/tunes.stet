// What the music box plays for each move. A note is a number of semitones above the C over middle
// C.
import ./moves { Move }
import ./night { Night }

// A pentatonic scale, so that letters laid in any order sound well together.
const slot_notes = [0, 2, 4, 7, 9, 12]

// Each dream sounds this much lower than the room above it.
const drop_per_dream = 5

// `night` is as the move left it.
pub fn tune_for(move: Move, night: Night) -> List<Int> {
  if night.is_awake() { return [0, 4, 7, 12, 16, 19, 24] }
  notes: List<Int> = match move {
    :lay(_, slot) if night.can_carry() => [slot_notes[slot], 12, 16]
    :lay(_, slot) => [slot_notes[slot]]
    :dream(_) => [12, 7, 4, 0]
    :carry(_) => [0, 4, 7, 12]
    :abandon => [2, 0]
    :whisper(_) => [19]
    :lift(_) | :clear => []
  }

  notes.map(note => note - drop_per_dream * night.depth())
}
