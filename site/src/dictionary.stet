// The words that a dream accepts, whether or not they answer its riddle.
import ./letters { Letter }

const source: Str = embed "words/dictionary.txt"

// Every word has a space on each side, so that a search can't match part of a longer one.
const spaced: Text = " {source.replace("\n", " ")}"

pub fn has(word: [Letter]) -> Bool {
  claim never panics
  claim terminates

  var needle: List<u8> = [' ']
  for letter in word { needle.push(letter) }
  needle.push(' ')
  spaced.bytes.contains(needle)
}
