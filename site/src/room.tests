// A room whose answer is MOON, with the tiles N, O and M.
fn moon_room() -> Room {
  Room(riddles.parse("moon It shines"), [
    Tile { id: 0, letter: 'n', origin: :bedside },
    Tile { id: 1, letter: 'o', origin: :bedside },
    Tile { id: 2, letter: 'm', origin: :bedside },
  ])
}

fn Room.lay_letter(edit self, letter: Letter, slot: Int) {
  @lay(@rack.find_where(tile => tile.letter == letter) else panic("it isn't on the rack"), slot)
}

test "a tile that's laid on another sends it back to the rack" {
  var room = moon_room()
  room.lay_letter('n', 0)
  room.lay_letter('m', 0)
  expect letters.capitals(room.word()) == "M"
  expect letters.capitals(room.tiles().map(tile => tile.letter)) == "NOM"
  expect room.rack.size == 2
}

test "a borrowed letter completes the word, and brings its memory" {
  var room = moon_room()
  room.lay_letter('m', 0)
  room.lay_letter('o', 1)
  room.lay_letter('n', 3)
  expect room.is_gap(2) and not room.is_full() and not room.is_answered()

  owl = Memory { word: ['o', 'w', 'l'], carried: 0 }
  room.receive(2, 'o', [owl])
  expect room.is_answered() and room.memories() == [owl]

  room.clear()
  expect room.word().is_empty()
  expect room.tiles().map(tile => tile.id) == [0, 1, 2, 3]
}

test "a borrowed tile keeps its dream when another is laid on it" {
  var room = moon_room()
  owl = Memory { word: ['o', 'w', 'l'], carried: 0 }
  room.receive(2, 'o', [owl])
  room.lay_letter('m', 2)
  expect room.rack.last() == Tile { id: 3, letter: 'o', origin: :borrowed([owl]) }
  expect room.memories() == [owl]
}

test "a word is spelled only if it fills the slots, and is the answer or in the dictionary" {
  (laid, word, is_spelled) = each(
    ("moon", "MOON", true),
    ("noon", "NOON", true),
    ("nomo", "NOMO", false),
    ("moo.", "MOO", false),
    ("m.oo", "MOO", false),
    ("....", "", false),
  )

  var room = Room(riddles.parse("moon It shines"), [])
  for slot, byte in laid.bytes {
    if Letter.of(byte) is some(letter) { room.receive(slot, letter, []) }
  }

  expect letters.capitals(room.word()) == word and room.is_spelled() == is_spelled
}
