import ./moves { Move }

test "each night takes as many dreams as its plan has gaps" {
  plan = each(plans.numbered)
  expect par(plan) == plan.missing.size * (1 + plan.first_gaps * (1 + plan.second_gaps))
}

test "no night has the same dream twice" {
  var night = Night(each(plans.numbered))
  wake(edit night)
  words = night.current.memories().map(memory => letters.capitals(memory.word))
  expect Set.of(words).size == words.size
}

type Small = Int where 0 <= it <= 7
type Step = lay(Small, Small) | dream(Small) | abandon | answer_and_carry(Small)

test "the sleeper can wake after any muddle" (steps: List<Step>) {
  var night = Night(plans.numbered[steps.size % plans.numbered.size])
  for step in steps {
    _ = match step {
      :lay(tile, slot) => moves.play(edit night, :lay(tile, slot))
      :dream(gap) => moves.play(edit night, :dream(gap))
      :abandon => moves.play(edit night, :abandon)
      :answer_and_carry(slot) => {
        answer_riddle(edit night)
        moves.play(edit night, :carry(slot))
      }
    }

    ids = night.current.tiles().map(tile => tile.id)
    expect ids == List.filled_by(ids.size, id => id)
  }

  wake(edit night)
  expect night.depth() == 0 and night.current.word() == night.plan.riddle.answer
}
