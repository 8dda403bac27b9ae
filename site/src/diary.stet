// What the browser remembers of the month.
import json { Json }
import ./moves { Move }
import ./plans { Plan }
import ./playthrough { Playthrough }
import ./score { Stars }

// A night's latest moves, and the most stars that it has ever earned.
pub data Entry { moves: List<Move> = [], stars: Stars = 0 }
Entry is Json

pub data Diary { last_night: Int = 1, entries: Map<Int, Entry> = Map() }
Diary is Json

pub fn Diary.entry(self, night: Int) -> Entry { @entries.get(night) else Entry {} }

pub fn Diary.total_stars(self) -> Int { plans.all.sum(plan => Int(@entry(plan.number).stars)) }

pub fn Diary.record(edit self, night: Int, moves: [Move], stars: Stars) {
  claim @entry(night).moves == moves and @entry(night).stars >= stars

  // Playing a night again never loses a star, of that night's or any other's.
  claim every other: Int { @entry(other).stars >= (old self).entry(other).stars }

  best = max(@entry(night).stars, stars)
  @entries[night] = Entry { moves, stars: best }
  @last_night = night
}

// The night as it was left.
pub fn Diary.resume(self, plan: Plan) -> Playthrough {
  Playthrough(plan, @entry(plan.number).moves)
}

// The night that was played last.
pub fn Diary.reopen(self) -> Playthrough { @resume(plans.numbered(@last_night) else plans.all[0]) }
