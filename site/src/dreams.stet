// Makes the dream that lies behind a gap. It uses no clock and no chance, so that a wish always
// gets the same dream.
import random { Rng }
import ./letters { Letter, copies }
import ./riddles { DreamSize, Riddle }
import ./room { Origin, Room, Tile, in_rack, is_numbered, smallest_size }

// How many strange letters join the rack in every dream.
pub const strange_count = 3

// Strange letters that the answer doesn't need are common ones, so that they might spell something.
const common_letters: List<Letter> = letters.from_text("abcdeghilmnoprstuwy") else []

// All that decides a dream. `gaps` is how many letters its rack should be short of.
pub data Wish { inherited: List<Letter>, wanted: Letter, size: DreamSize, gaps: Size, seed: Int }
  where wanted != 'q'

pub fn conjure(wish: Wish) -> Room {
  claim result.size() == wish.size and result.riddle.answer.has(wish.wanted)
  claim every slot in result.slots { slot is none }
  claim inherits(result.rack, wish.inherited)
  claim in_rack(result.rack, wish.wanted) > 0
  claim result.whispered == []

  var rng = random.new(wish.seed)
  riddle = choose_riddle(wish, edit rng)
  needed = needed_letters(wish, riddle, edit rng)
  strange = (needed + decoys(wish, riddle, strange_count - needed.size, edit rng)).sorted()
  Room(riddle, make_rack(wish.inherited, strange))
}

// Whether a rack is the letters of a word, and then three strange ones.
pub spec fn inherits(rack: [Tile], word: [Letter]) -> Bool {
  rack.size == word.size + 3
    and (every i in 0..word.size { rack[i].letter == word[i] and rack[i].origin is :inherited })
    and (every i in word.size..rack.size { rack[i].origin is :strange })
}

// The best riddles leave just the gaps that were wished for, and use most of the inherited letters.
fn choose_riddle(wish: Wish, edit rng: Rng) -> Riddle {
  claim result.answer.size == wish.size and result.answer.has(wish.wanted)

  var choices = riddles.offering(wish.wanted, wish.size)
  rng.shuffle(edit choices)
  choices.min_by(riddle => misfit(wish, riddle)) else panic("every letter is in some answer")
}

fn misfit(wish: Wish, riddle: Riddle) -> (Bool, Int) {
  lacking = letters.lacking(riddle.answer, wish.inherited).size
  (lacking - granted(wish, lacking) != wish.gaps, lacking)
}

// How many of the letters that the answer lacks are put on the rack. The rest are left as gaps.
fn granted(wish: Wish, lacking: Size) -> Size {
  if wish.size == smallest_size { return lacking }
  min(lacking, (lacking - wish.gaps).clamp(1, strange_count))
}

// The strange letters that belong in the answer. The wanted letter is always granted, since a dream
// that lacked it would only ask for it again.
fn needed_letters(wish: Wish, riddle: Riddle, edit rng: Rng) -> List<Letter> {
  proved require riddle.answer.size == wish.size and riddle.answer.has(wish.wanted)
  claim result.size <= strange_count
  claim wish.inherited.has(wish.wanted) or result.has(wish.wanted)
  claim if wish.size == smallest_size {
    every letter: Letter {
      copies(wish.inherited, letter) + copies(result, letter) >= copies(riddle.answer, letter)
    }
  }

  var needed = letters.lacking(riddle.answer, wish.inherited)
  rng.shuffle(edit needed)
  needed.sort_by(letter => letter != wish.wanted)
  needed.truncate(granted(wish, needed.size))
  needed
}

// Strange letters that are neither in the answer nor on the rack already.
fn decoys(wish: Wish, riddle: Riddle, count: Size, edit rng: Rng) -> List<Letter> {
  proved require count <= strange_count
  claim result.size == count

  var pool = common_letters
  rng.shuffle(edit pool)
  pool.sort_by(letter => riddle.answer.has(letter) or wish.inherited.has(letter))
  pool[..count]
}

fn make_rack(inherited: [Letter], strange: [Letter]) -> List<Tile> {
  claim is_numbered(result)
  claim if strange.size == strange_count { inherits(result, inherited) }
  claim every letter: Letter {
    in_rack(result, letter) == copies(inherited, letter) + copies(strange, letter)
  }

  var rack = List<Tile>()
  for letter in inherited {
    rack.push(Tile { id: rack.size, letter, origin: :inherited })
  }

  for letter in strange { rack.push(Tile { id: rack.size, letter, origin: :strange }) }
  rack
}
