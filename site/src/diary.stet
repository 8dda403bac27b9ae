// What the browser remembers of every night. A night is known by its plan's number.
import json { Json }
import time { Date, DayNumber }
import ./moves { Move }
import ./plans { Plan }
import ./playthrough { Playthrough }
import ./score { Stars }
import ./streak { LocalTime }

// A night's latest play, as a Playthrough has it, and the most stars that it has ever earned. Undo
// adds fields and no kind of move, since an older page can't read a diary that has a new kind.
pub data Entry {
  moves: List<Move> = [],
  stars: Stars = 0,
  joined: Set<Int> = Set(),
  undone_whispers: Size = 0,
}

Entry is Json

// Whether this is the record of just that play.
pub fn Entry.records(self, played: Playthrough) -> Bool {
  @moves == played.history
    and @joined == played.joined
    and @undone_whispers == played.undone_whispers
}

pub data Diary {
  last_night: Int = 1,
  // A night has an entry from when it's first opened.
  entries: Map<Int, Entry> = Map(),
  on_time: Set<DayNumber> = Set(),
}

Diary is Json

pub fn Diary.entry(self, night: Int) -> Entry { @entries.get(night) else Entry {} }

// Only the numbered nights count toward this.
pub fn Diary.total_stars(self) -> Int { plans.numbered.sum(plan => Int(@entry(plan.number).stars)) }

pub fn Diary.record(edit self, played: Playthrough) {
  spec number = played.night.plan.number
  claim @entry(number).records(played) and @last_night == number
  claim @entry(number).stars == max((old self).entry(number).stars, score.earned(played))
  claim every other: Int { other == number or @entry(other) == (old self).entry(other) }

  // Playing a night again never loses a star, of that night's or any other's.
  claim every other: Int { @entry(other).stars >= (old self).entry(other).stars }

  // No star is ever recorded for a sleeper who hasn't woken.
  claim played.night.is_awake() or @entry(number).stars == (old self).entry(number).stars

  // A night that has been opened stays so, and no other is opened with this one.
  claim every other: Int {
    @entries.has(other) == (other == number or (old @entries).has(other))
  }

  // Only a move makes a date on time, so reopening a finished night can't, whatever the clock says.
  claim identical(@on_time, old @on_time)

  night = played.night.plan.number
  best = max(@entry(night).stars, score.earned(played))
  @entries[night] = Entry {
    moves: played.history,
    stars: best,
    joined: played.joined,
    undone_whispers: played.undone_whispers,
  }

  @last_night = night
}

// Records a night in which a move has just been made. No move follows waking, so if the sleeper is
// awake, that has just happened.
pub fn Diary.record_move(edit self, played: Playthrough, now: LocalTime) {
  spec number = played.night.plan.number
  spec is_in_time = number >= plans.first_day and streak.can_be_on_time(number, now)
  claim every day: DayNumber {
    @on_time.has(day)
      == ((old @on_time).has(day) or (day == number and played.night.is_awake() and is_in_time))
  }

  claim @entry(number).records(played) and @last_night == number
  claim @entry(number).stars == max((old self).entry(number).stars, score.earned(played))
  claim every other: Int { other == number or @entry(other) == (old self).entry(other) }
  claim every other: Int {
    @entries.has(other) == (other == number or (old @entries).has(other))
  }

  // Whatever the clock says, no star and no on-time date is ever lost.
  claim every other: Int { @entry(other).stars >= (old self).entry(other).stars }
  claim every day in old @on_time { @on_time.has(day) }

  @record(played)
  day = DayNumber.of(played.night.plan.number) else return
  if day >= plans.first_day and played.night.is_awake() and streak.can_be_on_time(day, now) {
    @on_time.add(day)
  }
}

// The night as it was left.
pub fn Diary.resume(self, plan: Plan) -> Playthrough {
  entry = @entry(plan.number)
  Playthrough(plan, entry.moves, joined: entry.joined, undone_whispers: entry.undone_whispers)
}

// Whether a night is unfinished, and has a move that changed something.
pub fn Diary.is_begun(self, plan: Plan) -> Bool {
  not @entry(plan.number).moves.is_empty() and @resume(plan).can_undo()
}

// A date's night, unless it has none, or it hasn't come yet and has never been opened.
pub fn Diary.playable(self, date: Date, now: LocalTime) -> Plan? {
  spec day = date.day_number()
  claim result == if day <= now.today or @entries.has(day) { plans.dated(date) } else { none }

  plan = try plans.dated(date)
  if plan.number <= now.today or @entries.has(plan.number) { plan } else { none }
}

// The latest date that can be played, if any can.
pub fn Diary.last_playable(self, now: LocalTime) -> Date? {
  opened = @entries.keys().filter_map(number => DayNumber.of(number))
  last = try (opened + [now.today]).max()
  if last >= plans.first_day { Date.from_day_number(last) } else { none }
}

// The night that was played last.
pub fn Diary.reopen(self) -> Playthrough {
  @resume(plans.with_number(@last_night) else plans.numbered[0])
}
