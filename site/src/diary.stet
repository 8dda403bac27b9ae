// What the browser remembers of every night. A night is known by its plan's number.
import json { Json }
import time { Date, DayNumber }
import ./moves { Move }
import ./plans { Plan }
import ./playthrough { Playthrough }
import ./score { Stars }
import ./streak { LocalTime }

// A night's latest play, as a Playthrough has it, and the most stars that it has ever earned. Undo
// adds fields and no kind of move, since an older page can't read a diary that has a new kind.
pub data Entry {
  history: List<Move> = [],
  stars: Stars = 0,
  joined: Set<Int> = Set(),
  undone_whispers: Size = 0,
}

Entry is Json { history as "moves" }

fn Entry.of(played: Playthrough, stars: Stars) -> Entry {
  claim result.stars == stars and result.replay(played.night.plan) == played

  Entry {
    history: played.history,
    stars,
    joined: played.joined,
    undone_whispers: played.undone_whispers,
  }
}

fn Entry.replay(self, plan: Plan) -> Playthrough {
  Playthrough(plan, @history, joined: @joined, undone_whispers: @undone_whispers)
}

// Whether this is the record of just that play.
pub fn Entry.records(self, played: Playthrough) -> Bool { self == Entry.of(played, @stars) }

pub data Diary {
  last_night: Int = 1,
  // A night has an entry from when it's first opened.
  entries: Map<Int, Entry> = Map(),
  on_time: Set<DayNumber> = Set(),
}

Diary is Json

pub fn Diary.entry(self, night: Int) -> Entry { @entries.get(night) else Entry {} }

// Only the numbered nights count toward this.
pub fn Diary.total_stars(self) -> Int { plans.numbered.sum(plan => Int(@entry(plan.number).stars)) }

// Why a night is being recorded. Undo and "Play again" are rewinds.
pub type Occasion = visit | rewind | move(LocalTime)

// Whether a move has just woken the sleeper from this date's night, in time. No move follows
// waking, so reopening a finished night never counts, whatever the clock says.
pub spec fn wakes_on_time(played: Playthrough, occasion: Occasion, day: DayNumber) -> Bool {
  day == played.night.plan.number
    and day >= plans.first_day
    and played.night.is_awake()
    and occasion is :move(now)
    and streak.can_be_on_time(day, now)
}

// Whether this is the diary from before, with just that play recorded in it.
pub spec fn Diary.has_recorded(
  self,
  before: Diary,
  played: Playthrough,
  occasion: Occasion,
) -> Bool {
  number = played.night.plan.number
  has_play = @entry(number).records(played) and @last_night == number
  has_best_stars = @entry(number).stars == max(before.entry(number).stars, score.earned(played))
  keeps_others = every other: Int { other == number or @entry(other) == before.entry(other) }
  opens_no_other = every other: Int {
    @entries.has(other) == (other == number or before.entries.has(other))
  }

  has_dates = every day: DayNumber {
    @on_time.has(day) == (before.on_time.has(day) or wakes_on_time(played, occasion, day))
  }

  has_play and has_best_stars and keeps_others and opens_no_other and has_dates
}

pub fn Diary.record(edit self, played: Playthrough, occasion: Occasion) {
  claim @has_recorded(old self, played, occasion)

  // Without a move, not even the order in which the dates are saved can change.
  claim occasion is :move(_) or identical(@on_time, old @on_time)

  night = played.night.plan.number
  @entries[night] = Entry.of(played, max(@entry(night).stars, score.earned(played)))
  @last_night = night
  :move(now) = occasion else return
  day = DayNumber.of(night) else return
  if day >= plans.first_day and played.night.is_awake() and streak.can_be_on_time(day, now) {
    @on_time.add(day)
  }
}

// The night as it was left.
pub fn Diary.resume(self, plan: Plan) -> Playthrough { @entry(plan.number).replay(plan) }

// Whether a night is unfinished, and has a move that changed something. That's just when Undo has
// something to take back. Having moves isn't enough, since some that are saved change nothing, but
// having none spares a replay.
pub fn Diary.is_begun(self, plan: Plan) -> Bool {
  not @entry(plan.number).history.is_empty() and @resume(plan).can_undo()
}

// A date's night, unless it has none, or it hasn't come yet and has never been opened.
pub fn Diary.playable(self, date: Date, now: LocalTime) -> Plan? {
  spec day = date.day_number()
  claim result == if day <= now.today or @entries.has(day) { plans.dated(date) } else { none }

  plan = try plans.dated(date)
  if plan.number <= now.today or @entries.has(plan.number) { plan } else { none }
}

// The latest date that can be played, if any can.
pub fn Diary.last_playable(self, now: LocalTime) -> Date? {
  opened = @entries.keys().filter_map(number => DayNumber.of(number))
  last = try (opened + [now.today]).max()
  if last >= plans.first_day { Date.from_day_number(last) } else { none }
}

// The night that was played last.
pub fn Diary.reopen(self) -> Playthrough {
  @resume(plans.with_number(@last_night) else plans.numbered[0])
}
