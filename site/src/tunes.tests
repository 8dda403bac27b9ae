import ./moves
import ./plans

test "a letter sounds lower in a dream" {
  var night = Night(plans.numbered[0])
  expect tune_for(:lay(0, 3), night) == [7]
  expect moves.play(edit night, :dream(0))
  expect tune_for(:lay(0, 3), night) == [2]
}
