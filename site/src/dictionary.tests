import ./riddles

fn knows(word: Str) -> Bool {
  has(letters.from_text(word) else panic("it isn't in lowercase"))
}

test "whole words are found, from the first to the last, and parts of words aren't" {
  expect knows(each("ace", "zoo", "able", "cats", "abbey", "zones"))
  expect not knows(each("", "abb", "bbey", "zebr", "catss"))
}

test "every dream's answer is a word, and nothing is as long as the sleeper's own" {
  for wanted in letters.from_text("aeiouy") else [] {
    for size in 3..=5 {
      expect riddles.offering(wanted, size).all(riddle => has(riddle.answer))
    }
  }

  expect source.words().list().all(word => 3 <= word.size <= 5)
}

// The search runs over one long text, so it's compared with a plain set of the words.
fn listed_words() -> Set<Text> { Set.of(source.words().list().map(word => Text(word))) }

test "of all the ways to lay three letters, just the listed ones are words" {
  listed = listed_words()
  first = each(letters.first..=letters.last)
  for second in letters.first..=letters.last {
    for third in letters.first..=letters.last {
      word = "{Char(first)}{Char(second)}{Char(third)}"
      expect knows(word) == listed.has(word)
    }
  }
}

test "every listed word is found, and its ends only if they're listed too" {
  listed = listed_words()
  for word in listed {
    expect knows(word)
    for part in [word[1..], word[..word.size - 1]] { expect knows(part) == listed.has(part) }
  }
}

test "ordinary words that players have missed are known" {
  expect knows(each("anode", "app", "awl", "blog", "ere", "oxen", "paid", "per", "vex"))
}
