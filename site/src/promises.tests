import time { DayNumber }
import ./plans { Plan }
import ./routes
import ./solver
import ./streak { LocalTime }

// Lays the tile with id 0, which every room has, and dreams the gap beside it.
fn sink(edit night: Night) {
  expect moves.play(edit night, :lay(0, 0)) and moves.play(edit night, :dream(1))
}

test "a dream is abandoned at each depth, with letters laid in it and below it" {
  var night = Night(plans.numbered[0])
  for _ in 0..each(0..=2) { sink(edit night) }
  expect moves.play(edit night, :lay(1, 2)) and moves.play(edit night, :whisper(0))
  expect abandoning_restores_the_night(night, 0, [:lay(0, 0), :whisper(1), :dream(1), :lay(1, 1)])
}

test "spare tiles and whispers don't change a gap's dream" {
  var plain = Night(plans.numbered[0]), cluttered = Night(plans.numbered[0])
  for _ in 0..6 {
    expect moves.play(edit cluttered, :dream(5))
    solver.answer_riddle(edit cluttered)
    expect moves.play(edit cluttered, :carry(0)) and moves.play(edit cluttered, :lift(5))
  }

  expect moves.play(edit cluttered, :whisper(5)) and cluttered.current.rack.size == 11
  expect moves.play(edit plain, :lay(0, 0)) and moves.play(edit cluttered, :lay(0, 0))
  expect same_gap_gives_same_dream(plain, cluttered, 5)
}

test "each numbered night is reopened where it was left" {
  played = Playthrough(each(plans.numbered), [:lay(1, 0), :whisper(2), :dream(2), :lay(0, 1)])
  expect played.night.depth() == 1 and played.night.current.word().size == 1
  expect a_recorded_night_comes_back(Diary {}, played, :visit)
  expect the_last_night_is_reopened(Diary {}, played, :visit)
}

fn woken(plan: Plan) -> Playthrough { Playthrough(plan, routes.plainest(plan)) }

test "a date is on time only if the move that woke from it came before noon on the next day" {
  plan = plans.with_number(plans.first_day + 59) else panic("1 March has a night")
  day = DayNumber(plan.number)
  early = LocalTime { today: day + 1, is_before_noon: true }
  late = LocalTime { ..early, is_before_noon: false }
  var diary = Diary {}
  diary.record(Playthrough(plan, [:lay(0, 0)]), :move(early))
  diary.record(woken(plans.numbered[0]), :move(LocalTime { today: 1, is_before_noon: true }))
  diary.record(woken(plan), :move(late))
  diary.record(woken(plan), :visit)
  expect diary.on_time.is_empty() and diary.entry(day).stars == 3

  diary.record(woken(plan), :move(early))
  diary.record(Playthrough(plan, []), :rewind)
  diary.record(woken(plan), :move(late))
  expect diary.on_time.keys() == [day]
  expect playing_again_keeps_the_runs(diary, woken(plan), each(early, late))
  expect recording_does_no_harm(diary, Playthrough(plan, []), :rewind, day)
}

test "a drag that changes two tiles' places is taken back, and nothing that was earned is lost" {
  played = Playthrough(plans.numbered[0], [:lay(1, 0), :lay(2, 1)])
  expect undo_takes_back_one_move(played, :lift(0), [:lay(1, 1), :lay(2, 0)])
  var diary = Diary {}
  for plan in plans.numbered[..2] { diary.record(woken(plan), :visit) }
  expect undo_loses_nothing_earned(diary, played, each(1, 2))
}

test "a waking that was refused is saved with the next move, beside another tab's night" {
  plan = plans.with_number(plans.first_day) else panic("1 January has a night")
  now = LocalTime { today: plans.first_day, is_before_noon: false }
  next = Playthrough(each(plan, plans.numbered[0]), [:lay(0, 0)])
  var diary = Diary {}
  diary.record(woken(plans.numbered[1]), :visit)
  expect a_refused_night_comes_back(Notebook(), diary, woken(plan), now, next, :move(now))
  what_was_earned_is_saved(
    Notebook(),
    edit diary,
    woken(plan),
    now,
    each(true, false),
    next,
    :visit,
  )
  expect diary.entry(plan.number).stars == 3 and diary.on_time.keys() == [plans.first_day]
}

test "no date that's still to come shortens a run that ends today" {
  now = LocalTime { today: 3, is_before_noon: each(true, false) }
  expect a_later_date_does_no_harm(Set.of([DayNumber(1), 2, 3]), each(4, 5, 400), now)
}
