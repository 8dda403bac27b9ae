// The rules that span several steps. Nothing here is in the page: each is a story that's proved to
// end well, whatever the night and whatever the moves. Every move goes through `moves.play`, as a
// player's do.
import json
import time { DayNumber }
import ./diary { Diary, Occasion, wakes_on_time }
import ./moves { Move }
import ./night { Night }
import ./notebook { Notebook }
import ./plans
import ./playthrough { Playthrough }
import ./score
import ./streak { LocalTime }

// Opens a dream, does anything at all inside it or deeper, and then gives it up.
fn wander(take night: Night, gap: Int, wanderings: [Move]) -> Night {
  require night.can_dream(gap)
  claim result == night
  claim terminates

  var later = night
  _ = moves.play(edit later, :dream(gap))
  spec waiting = later.above
  for move in wanderings {
    invariant later.above[..waiting.size] == waiting

    if later.depth() + move.descent() > night.depth() { _ = moves.play(edit later, move) }
  }

  while later.depth() > night.depth() + 1 { _ = moves.play(edit later, :abandon) }

  _ = moves.play(edit later, :abandon)
  later
}

pub fn abandoning_restores_the_night(night: Night, gap: Int, wanderings: [Move]) -> Bool {
  require night.can_dream(gap)
  claim result

  wander(night, gap, wanderings) == night
}

// The two nights may differ in anything else, such as their spare tiles or the dreams they've had.
pub fn same_gap_gives_same_dream(take first: Night, take second: Night, gap: Int) -> Bool {
  require first.can_dream(gap) and second.can_dream(gap)
  require first.plan == second.plan and first.current.riddle == second.current.riddle
  require first.current.word() == second.current.word()
  claim result

  moves.play(edit first, :dream(gap))
    and moves.play(edit second, :dream(gap))
    and first.current == second.current
}

// Whatever else the diary holds, a night comes back just as it was when it was recorded.
pub fn a_recorded_night_comes_back(
  take diary: Diary,
  played: Playthrough,
  occasion: Occasion,
) -> Bool {
  claim result

  diary.record(played, occasion)
  diary.resume(played.night.plan) == played
}

pub fn the_last_night_is_reopened(
  take diary: Diary,
  played: Playthrough,
  occasion: Occasion,
) -> Bool {
  require plans.with_number(played.night.plan.number) == played.night.plan
  claim result

  diary.record(played, occasion)
  diary.reopen() == played
}

// However a night is played again, and whatever the clock says, no star and no on-time date is
// lost. Nor is a star given to a sleeper who hasn't woken.
pub fn recording_does_no_harm(
  diary: Diary,
  played: Playthrough,
  occasion: Occasion,
  night: Int,
) -> Bool {
  claim result

  var later = diary
  later.record(played, occasion)
  (before, after) = (diary.entry(night).stars, later.entry(night).stars)
  (after == before or (after > before and played.night.is_awake()))
    and (not streak.has(diary.on_time, night) or streak.has(later.on_time, night))
}

// Playing an on-time date again changes neither run, and nor does waking from a date too late.
pub fn playing_again_keeps_the_runs(diary: Diary, played: Playthrough, now: LocalTime) -> Bool {
  require streak.has(diary.on_time, played.night.plan.number)
    or not streak.can_be_on_time(played.night.plan.number, now)
  claim result

  var later = diary
  later.record(played, :move(now))
  streak.current(later.on_time, now) == streak.current(diary.on_time, now)
    and streak.longest(later.on_time) == streak.longest(diary.on_time)
}

// A night that was woken from while the clock was set ahead never costs the player a streak.
pub fn a_later_date_does_no_harm(
  on_time: Set<DayNumber>,
  later: DayNumber,
  now: LocalTime,
) -> Bool {
  require later > now.today
  claim result

  var more = on_time
  more.add(later)
  proof streak.a_later_date_only_adds(on_time, more, later, now)
  streak.current(more, now) >= streak.current(on_time, now)
}

// Makes a move of one part or several, as a drag has. Unless that changes nothing or wakes the
// sleeper, one Undo brings back the night and the history from before it.
pub fn undo_takes_back_one_move(played: Playthrough, first: Move, rest: [Move]) -> Bool {
  claim result

  var later = played
  if not later.play(first) { return later == played }
  for part in rest {
    invariant later.night.plan == played.night.plan and later.history.size > played.history.size
    invariant later.history[..played.history.size] == played.history
    invariant not later.joined.has(played.history.size)
    invariant every place in played.history.size + 1..later.history.size { later.joined.has(place) }

    _ = later.play(part, is_joined: true)
  }

  if later.night == played.night or later.night.is_awake() { return true }
  later.undo() and later.night == played.night and later.history == played.history
}

// Saving an Undo changes no other night, and loses no star and no on-time date. What was undone
// stays so when the night is reopened.
pub fn undo_loses_nothing_earned(diary: Diary, take played: Playthrough, other: Int) -> Bool {
  claim result

  var later = diary
  _ = played.undo()
  later.record(played, :rewind)
  (other == played.night.plan.number or later.entry(other) == diary.entry(other))
    and later.entry(other).stars >= diary.entry(other).stars
    and later.on_time == diary.on_time
    and later.resume(played.night.plan) == played
}

// Whatever else a tab has played, and whatever the diary holds by then, a night whose save was
// refused comes back as it was left once the next save is made, in that night or another.
pub fn a_refused_night_comes_back(
  take notes: Notebook,
  take diary: Diary,
  refused: Playthrough,
  now: LocalTime,
  next: Playthrough,
  occasion: Occasion,
) -> Bool {
  require occasion != :visit
  claim result

  notes.note(refused, :move(now))
  notes.note(next, occasion)
  notes.copy_into(edit diary)
  prove next.night.plan.number == refused.night.plan.number
    or diary.entry(refused.night.plan.number).records(refused)
  prove diary.entry(next.night.plan.number).records(next)
  diary.resume(next.night.plan) == next
    and (next.night.plan.number == refused.night.plan.number
      or diary.resume(refused.night.plan) == refused)
}

// Once a tab has earned a night's stars, and perhaps its date, any later save of that tab's has
// them. It doesn't matter whether the save that came between was accepted, or what has become of
// it.
pub fn what_was_earned_is_saved(
  take notes: Notebook,
  edit diary: Diary,
  woken: Playthrough,
  now: LocalTime,
  was_accepted: Bool,
  next: Playthrough,
  occasion: Occasion,
) {
  claim diary.entry(woken.night.plan.number).stars >= score.earned(woken)
  claim every day: DayNumber {
    if wakes_on_time(woken, :move(now), day) { diary.on_time.has(day) }
  }

  notes.note(woken, :move(now))
  if was_accepted { notes.mark_saved() }
  notes.note(next, occasion)
  notes.copy_into(edit diary)
}

// The browser keeps the diary as this text.
pub proof fn a_diary_reads_back(diary: Diary) {
  claim json.try_decode<Diary>(json.encode(diary)) == diary
}
