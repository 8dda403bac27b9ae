test "the month has 28 nights, with a different word for each" {
  expect Set.of(all.map(plan => plan.riddle.answer)).size == 28
  expect numbered(0) is none and numbered(29) is none
  expect numbered(28)?.number == 28
}

test "the bedside rack is short of just the missing letters" {
  plan = each(all)
  rack = plan.bedroom().rack.map(tile => tile.letter)
  expect not plan.missing.is_empty()
  expect (rack + plan.missing).sorted() == plan.riddle.answer.sorted()
}
