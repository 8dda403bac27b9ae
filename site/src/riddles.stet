// The words that dreams are made of, each with its clue.
import ./letters { Letter }

// No three-letter word worth dreaming of has a Q, so a Q could never be fetched from a dream.
pub data Riddle { answer: List<Letter>, clue: Text } where not answer.has('q')

// Reads a line such as "owl It hoots".
pub fn parse(line: Str) -> Riddle {
  (word, some(clue)) = line.cut(' ') else panic("a riddle needs a clue")
  Riddle { answer: letters.from_text(word) else panic("an answer is in lowercase"), clue }
}

// A dream's word has from three to five letters.
pub type DreamSize = Int where 3 <= it <= 5

fn Riddle.offers(self, wanted: Letter, size: Int) -> Bool {
  @answer.size == size and @answer.has(wanted)
}

// Every letter but Q can be found in an answer of every size. The build stops if that isn't so.
type Book { riddles: List<Riddle> }
  where every size in 3..=5 {
    every wanted in letters.first..=letters.last {
      wanted == u8('q') or riddles.any(riddle => riddle.offers(Letter(wanted), size))
    }
  }

const source: Str = embed "words/riddles.txt"
const book = Book { riddles: source.lines().map(parse) }

fn Book.offering(self, wanted: Letter, size: DreamSize) -> List<Riddle> {
  claim every riddle in result { riddle.answer.size == size and riddle.answer.has(wanted) }
  claim wanted == 'q' or not result.is_empty()

  prove wanted == 'q' or @riddles.any(riddle => riddle.offers(Letter(Int(wanted)), size))
  @riddles.filter(riddle => riddle.offers(wanted, size))
}

// Returns the riddles whose answers have this many letters, including the wanted one.
pub fn offering(wanted: Letter, size: DreamSize) -> List<Riddle> {
  claim every riddle in result { riddle.answer.size == size and riddle.answer.has(wanted) }
  claim wanted == 'q' or not result.is_empty()

  book.offering(wanted, size)
}
