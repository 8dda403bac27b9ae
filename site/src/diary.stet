// What the browser remembers of the month.
import json { Json }
import ./moves { Move }
import ./plans { Plan }
import ./playthrough { Playthrough }
import ./score { Stars }

// A night's latest moves, and the most stars that it has ever earned.
pub data Entry { moves: List<Move> = [], stars: Stars = 0 }
Entry is Json

pub data Diary { last_night: Int = 1, entries: Map<Int, Entry> = Map() }
Diary is Json

pub fn Diary.entry(self, night: Int) -> Entry { @entries.get(night) else Entry {} }

pub fn Diary.total_stars(self) -> Int { plans.all.sum(plan => Int(@entry(plan.number).stars)) }

pub fn Diary.record(edit self, played: Playthrough) {
  spec number = played.night.plan.number
  claim @entry(number).moves == played.history and @last_night == number
  claim @entry(number).stars == max((old self).entry(number).stars, score.earned(played))
  claim every other: Int { other == number or @entry(other) == (old self).entry(other) }

  // Playing a night again never loses a star, of that night's or any other's.
  claim every other: Int { @entry(other).stars >= (old self).entry(other).stars }

  // No star is ever recorded for a sleeper who hasn't woken.
  claim played.night.is_awake() or @entry(number).stars == (old self).entry(number).stars

  night = played.night.plan.number
  best = max(@entry(night).stars, score.earned(played))
  @entries[night] = Entry { moves: played.history, stars: best }
  @last_night = night
}

// The night as it was left.
pub fn Diary.resume(self, plan: Plan) -> Playthrough {
  Playthrough(plan, @entry(plan.number).moves)
}

// The night that was played last.
pub fn Diary.reopen(self) -> Playthrough { @resume(plans.numbered(@last_night) else plans.all[0]) }
