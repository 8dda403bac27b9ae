// The line under the board, which says what has happened and what to do next.
import ./letters { Letter }
import ./night { Night, depth_limit }

// `refused` is a letter that was just typed and couldn't be used.
pub fn advice(night: Night, chosen: Int, refused: Letter?) -> Text {
  word = letters.capitals(night.current.word())
  if refused is some(letter) { return refusal(night, letters.capital(letter)) }
  if night.can_carry() and not night.current.is_answered() {
    return "{word} isn't the riddle's answer, but it will do. Choose a letter to carry back."
  }

  if night.can_carry() {
    return "{word}! Now choose one of its letters to carry back."
  }

  if night.current.is_full() and night.depth() > 0 {
    return "This dream doesn't know the word {word}. Take a letter out to try again."
  }

  if night.current.is_full() {
    return "{word} isn't the word. Take a letter out to try again."
  }

  if night.current.whisper_at(chosen) is some(letter) {
    return "Something whispers that this gap wants the letter {letters.capital(letter)}."
  }

  if night.depth() == depth_limit {
    return "Dreams go no deeper. Every letter that you need is on this rack."
  }

  if not word.is_empty() { return "Short of a letter? Choose its gap, and dream it." }
  if night.depth() > 0 {
    return "The letter that you came for is somewhere in this answer."
  }

  "Type the answer, or tap its letters. Leave a gap for any that the rack lacks."
}

fn refusal(night: Night, letter: Str) -> Text {
  if night.can_carry() { return "There's no {letter} in this word to carry back." }
  if night.depth() == depth_limit { return "There's no {letter} on the rack. Try another word." }
  "There's no {letter} on the rack. You can dream its gap to borrow one."
}
