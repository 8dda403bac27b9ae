import random { Rng }
import ./diary { Diary }
import ./plans
import ./routes
import ./score

const first_night = plans.numbered[0]

test "a night's route is undone a move at a time, back to its start" {
  plan = each(first_night, plans.numbered[27])
  route = routes.plainest(plan)
  var played = Playthrough(plan, route[..route.size - 1])
  for kept in reverse 0..route.size - 1 {
    expect played.can_undo() and played.undo() and played == Playthrough(plan, route[..kept])
  }

  expect not played.can_undo() and not played.undo()
}

test "nothing is undone once the sleeper is awake" {
  var played = Playthrough(first_night, routes.plainest(first_night))
  expect not played.can_undo() and not played.undo() and played.night.is_awake()
}

test "a saved move that changed nothing is passed over" {
  idle = each(Move.lift(3), :clear, :carry(0), :lay(9, 0))
  var played = Playthrough(first_night, [idle, :dream(5), idle, :abandon, idle, idle])
  for depth in [1, 0] {
    expect played.can_undo() and played.undo() and played.night.depth() == depth
  }

  expect not played.can_undo() and not played.undo()
}

test "an undone whisper leaves the room, but costs its star even after it has been saved" {
  var played = Playthrough(first_night, [:whisper(5)]), diary = Diary {}
  expect played.undo() and played.night == Night(first_night)
  diary.record(played, :rewind)
  played = diary.resume(first_night)
  for move in routes.plainest(first_night) { expect played.play(move) }
  expect score.of(played).whispers == 1 and score.earned(played) == 2
}

// Any move at all, which the rules may refuse. Many are toward the answer, so that dreams get
// finished.
fn any_move(night: Night, edit rng: Rng) -> Move {
  room = night.current
  slot = rng.below(room.size())
  wanted = room.rack.first_where(tile => tile.letter == room.riddle.answer[slot])
  match rng.below(24) {
    0 => :lift(slot)
    1 => :clear
    2 => :whisper(slot)
    3 => :abandon
    4 => :lay(rng.below(8), slot)
    _ if night.can_carry() => :carry(slot)
    else => if wanted?.id is some(id) { :lay(id, slot) } else { :dream(slot) }
  }
}

test "undoing matches a stack of the nights before each move, or each run of joined ones" (
  seed: u16,
) {
  var rng = random.new(Int(seed))
  var played = Playthrough(plans.numbered[rng.below(7)], []), earlier = List<Night>(), whispers = 0
  for _ in 0..120 {
    before = copy played.night
    if before.is_awake() { break }
    expect played.can_undo() == not earlier.is_empty()
    if rng.below(8) == 0 {
      expect played.undo() == not earlier.is_empty()
      expect played.night == (earlier.pop() else before)
    } else {
      var is_joined = false
      for _ in 0..[1, 1, 1, 2, 3][rng.below(5)] {
        move = any_move(played.night, edit rng)
        if not played.play(move, is_joined: is_joined) { continue }
        is_joined = true
        if move is :whisper(_) { whispers += 1 }
      }

      if played.night != before { earlier.push(before) }
    }

    expect played.whispers() == whispers
  }
}
