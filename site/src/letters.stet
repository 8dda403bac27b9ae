// The game's alphabet is the 26 lowercase letters of English.
pub const first: u8 = 'a'
pub const last: u8 = 'z'
pub type Letter = u8 where first <= it <= last

// Returns none if the text has anything but lowercase letters in it.
pub fn from_text(text: Str) -> List<Letter>? {
  var letters = List<Letter>()
  for byte in text.bytes { letters.push(try Letter.of(byte)) }
  letters
}

pub fn capital(letter: Letter) -> Text { "{Char(letter - 32)}" }

pub fn capitals(letters: [Letter]) -> Text { letters.map(capital).join("") }

// Returns the letters of `word` that `supply` can't provide. Each letter of the supply is used
// once.
pub fn lacking(word: [Letter], supply: [Letter]) -> List<Letter> {
  claim result.size <= word.size
  claim every letter: Letter {
    copies(result, letter) == max(0, copies(word, letter) - copies(supply, letter))
  }

  var rest: List<Letter> = word
  for letter in supply {
    if rest.find(letter) is some(index) { _ = rest.remove(index) }
  }

  rest
}

pub spec fn copies(letters: [Letter], letter: Letter) -> Int {
  letters.count(other => other == letter)
}

expect from_text("Moon") is none
expect capitals(from_text("moon") else []) == "MOON"
expect capitals(lacking(['m', 'o', 'o', 'n'], ['o', 'n', 'x'])) == "MO"
