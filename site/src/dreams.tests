fn spell(text: Str) -> List<Letter> { letters.from_text(text) else panic("it isn't a word") }

fn gaps_in(dream: Room) -> Int {
  letters.lacking(dream.riddle.answer, dream.rack.map(tile => tile.letter)).size
}

test "a dream is short of as many letters as were wished" {
  gaps = each(0..=2)
  dream = conjure(Wish { inherited: spell("plaet"), wanted: 'n', size: 5, gaps, seed: each(0..20) })
  expect gaps_in(dream) == gaps
}

test "the wanted letter is always on the rack" (wish: Wish) {
  expect conjure(wish).rack.any(tile => tile.letter == wish.wanted)
}

test "the same letters in another order give the same riddle and strange letters" (wish: Wish) {
  (dream, other) = (conjure(wish), conjure(Wish { ..wish, inherited: wish.inherited.sorted() }))
  expect dream.riddle == other.riddle
  expect dream.rack[wish.inherited.size..] == other.rack[wish.inherited.size..]
}

test "the smallest dream can be spelled even if nothing is brought to it" {
  wanted = each(spell("abcdefghijklmnoprstuvwxyz"))
  expect gaps_in(conjure(Wish { inherited: [], wanted, size: 3, gaps: 2, seed: 1 })) == 0
}

test "a dream's word is made mostly of the letters that it inherits" {
  inherited = spell("plaet")
  dream = conjure(Wish { inherited, wanted: 'n', size: 5, gaps: 1, seed: each(0..20) })
  expect letters.lacking(dream.riddle.answer, inherited).size == 2
}
