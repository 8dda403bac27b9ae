test "no answer is listed twice" {
  expect Set.of(book.riddles.map(riddle => riddle.answer)).size == book.riddles.size
}

test "no clue gives away its answer" {
  for riddle in book.riddles {
    answer = letters.capitals(riddle.answer)
    expect not riddle.clue.upper_ascii().words().list().any(word => word.starts_with(answer))
  }
}

test "a letter is offered by the words that have it" {
  words = offering('x', 3).map(riddle => letters.capitals(riddle.answer))
  expect words == ["AXE", "BOX", "FOX", "MIX", "SIX", "WAX"]
}
