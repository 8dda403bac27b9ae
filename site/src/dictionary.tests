import ./riddles

fn knows(word: Str) -> Bool {
  has(letters.from_text(word) else panic("it isn't in lowercase"))
}

test "whole words are found, from the first to the last, and parts of words aren't" {
  expect knows(each("ace", "zoo", "able", "cats", "abbey", "zones"))
  expect not knows(each("", "abb", "bbey", "zebr", "catss"))
}

test "every dream's answer is a word, and nothing is as long as the sleeper's own" {
  for wanted in letters.from_text("aeiouy") else [] {
    for size in 3..=5 {
      expect riddles.offering(wanted, size).all(riddle => has(riddle.answer))
    }
  }

  expect source.words().list().all(word => 3 <= word.size <= 5)
}
