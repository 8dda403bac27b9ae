// A night is saved as its moves, which only replay as they were played if its dreams never change.
// So this holds every night's dreams as they were when players first saved them.
import codec
import sha256 { Sha256 }
import ./letters { Letter }
import ./night { dream_behind }
import ./plans { Plan }
import ./player { dated_nights }
import ./room { Room, smallest_size }

// A room's riddle and rack, with the ids by which saved moves name its tiles.
fn describe(room: Room) -> Text {
  tiles = room.rack.map(tile => "{tile.id}{Char(tile.letter)}").join(" ")
  "{letters.capitals(room.riddle.answer)} {tiles} {room.riddle.clue}\n"
}

// Each word that can be on the board while this slot is a gap, if no letter is in a wrong place.
fn words_around(answer: [Letter], gap: Int) -> List<List<Letter>> {
  var words: List<List<Letter>> = [[]]
  for slot, letter in answer {
    if slot != gap { words += words.map(word => word + [letter]) }
  }

  words
}

// A digest of the bedroom and of every dream that's met in answering the night's riddles, in any
// order, and with any of each answer laid before a gap is dreamed.
fn fingerprint(plan: Plan) -> Text {
  var digest = Sha256(), met = Set.of([plan.riddle.answer]), to_answer = Deque<List<Letter>>()
  digest.add(describe(plan.bedroom()))
  to_answer.push_back(plan.riddle.answer)
  while to_answer.pop_front() is some(answer) {
    for gap in 0..answer.size {
      for word in words_around(answer, gap) {
        dream = dream_behind(plan, answer, word, gap)
        digest.add(describe(dream))
        if dream.size() > smallest_size and not met.has(dream.riddle.answer) {
          met.add(dream.riddle.answer)
          to_answer.push_back(dream.riddle.answer)
        }
      }
    }
  }

  codec.hex(digest.digest()[..8])
}

// Each line has a night's number or date, and its fingerprint. If one no longer matches, undo the
// edit, since a new fingerprint would spoil saved nights. plans.tests checks that the dates after
// these repeat them.
const fingerprints: Str = embed "fingerprints.txt"

test "no night's bedroom or dreams have changed, since that would spoil saved games" {
  set_time_limit(120s)
  (nights, lines) = (plans.numbered + dated_nights(), fingerprints.lines())
  expect nights.size == 28 + 182 and lines.size == nights.size

  // Each run takes a fortnight, so that none is slow.
  first = 14 * each(0..15)
  for index in first..first + 14 {
    plan = nights[index]
    name = plan.date().map(date => "{date}") else "{plan.number}"
    expect "{name} {fingerprint(plan)}" == lines[index]
  }
}
