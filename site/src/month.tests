// A night is saved as its moves, which only replay as they were played if its dreams never change.
// So this holds every night's dreams as they were when players first saved them.
import codec
import sha256 { Sha256 }
import time { Date }
import ./letters { Letter }
import ./night { dream_behind }
import ./plans { Plan }
import ./room { Room, smallest_size }

// A room's riddle and rack, with the ids by which saved moves name its tiles.
fn describe(room: Room) -> Text {
  tiles = room.rack.map(tile => "{tile.id}{Char(tile.letter)}").join(" ")
  "{letters.capitals(room.riddle.answer)} {tiles} {room.riddle.clue}\n"
}

// Each word that can be on the board while this slot is a gap, if no letter is in a wrong place.
fn words_around(answer: [Letter], gap: Int) -> List<List<Letter>> {
  var words: List<List<Letter>> = [[]]
  for slot, letter in answer {
    if slot != gap { words += words.map(word => word + [letter]) }
  }

  words
}

// A digest of the bedroom and of every dream that's met in answering the night's riddles, in any
// order, and with any of each answer laid before a gap is dreamed.
fn fingerprint(plan: Plan) -> Text {
  var digest = Sha256(), met = Set.of([plan.riddle.answer]), to_answer = Deque<List<Letter>>()
  digest.add(describe(plan.bedroom()))
  to_answer.push_back(plan.riddle.answer)
  while to_answer.pop_front() is some(answer) {
    for gap in 0..answer.size {
      for word in words_around(answer, gap) {
        dream = dream_behind(plan, answer, word, gap)
        digest.add(describe(dream))
        if dream.size() > smallest_size and not met.has(dream.riddle.answer) {
          met.add(dream.riddle.answer)
          to_answer.push_back(dream.riddle.answer)
        }
      }
    }
  }

  codec.hex(digest.digest()[..8])
}

// If one of these no longer matches, undo the edit. A new fingerprint would spoil saved nights.
const fingerprints: Str = """
  c4d43ee266972570 a29ce549336fdbe2 1cdb052f0164e862 2da9ce3b4f3cd522
  d51dab63e44ef72a db53cf33169e3f52 2e8c8ad18388a00e 63849f6b2fdc6627
  056fd3ab0189458c 2b1f4b4dd1018e46 f6219c4f4447e196 f9abfcda3da19e89
  36cbb429fd2024b8 e6f32755f36bf9c5 e23f5c6d1b342ea5 6153323bbfdcbf4b
  dd12912e0083e3c2 fbe5c401f66c49b5 234c88b73cf8e3ba d2d900501e603506
  3229b506eacf2684 47bd8a1192dbd692 18e337bfc39f3e0c f35c54a44b1446d9
  afe16f41eedd1f7e 49f288eb1efb0a24 0f5aec4dd08c74b6 2d40ace377245d84
  """

test "no night's bedroom or dreams have changed, since that would spoil saved games" {
  set_time_limit(120s)
  fixed = fingerprints.words().list()
  expect fixed.size == plans.numbered.size
  changed_nights = plans.numbered.filter(plan => fingerprint(plan) != fixed[plan.number - 1])
  expect changed_nights.map(plan => plan.number) == []
}

// These are for 1 January to 1 July 2027. plans.tests checks that later dates repeat them.
const dated_fingerprints: Str = embed "words/dated_fingerprints.txt"

test "no dated night's bedroom or dreams have changed either" {
  set_time_limit(120s)
  fixed = dated_fingerprints.lines()
  expect fixed.size == 182
  for line in fixed.chunks(14).list()[each(0..13)] {
    date = Date.parse(line.cut(' ').0) else panic("a line begins with its date")
    plan = plans.dated(date) else panic("{date} has no night")
    expect "{date} {fingerprint(plan)}" == line
  }
}
