// How well a night went.
import ./dates
import ./night { Night }
import ./playthrough { Playthrough }
import ./solver

pub type Stars = Int where 0 <= it <= 3

// A dream that was abandoned or undone isn't counted, but a whisper always is.
pub data Score { dreams: Int, par: Int, whispers: Int }

pub fn of(played: Playthrough) -> Score {
  spec night = played.night
  claim result.dreams == night.current.remembered().size and result.par == solver.par(night.plan)

  Score {
    dreams: played.night.current.memories().size,
    par: solver.par(played.night.plan),
    whispers: played.whispers(),
  }
}

pub fn Score.is_within_par(self) -> Bool { @dreams <= @par }

pub fn Score.is_unaided(self) -> Bool { @whispers == 0 }

// Waking earns the first star.
pub fn Score.stars(self) -> Stars { 1 + Int(@is_within_par()) + Int(@is_unaided()) }

// The stars that a night has earned so far, which is none until the sleeper wakes.
pub fn earned(played: Playthrough) -> Stars {
  spec night = played.night
  spec is_within_par = night.current.remembered().size <= solver.par(night.plan)
  spec is_unaided = played.undone_whispers == 0
    and every move in played.history { move is not :whisper(_) }
  claim result == if night.is_awake() { 1 + Int(is_within_par) + Int(is_unaided) } else { 0 }

  if played.night.is_awake() { of(played).stars() } else { 0 }
}

// The night's story for a friend, with a line for each dream. It gives no word away.
pub fn summary(night: Night, score: Score) -> Text {
  name = night.plan.date().map(dates.long) else "night {night.plan.number}"
  var text = "Dreams Within Dreams, {name} {"⭐".repeat(score.stars())}\n"
  text.add("🟨".repeat(night.current.size()))
  for memory in night.current.memories() {
    square = if memory.is_lucid { "🟦" } else { "🟪" }
    text.add("\n" + "💤".repeat(night.current.size() - memory.word.size))
    for slot in 0..memory.word.size {
      text.add(if slot == memory.carried { "🟨" } else { square })
    }
  }

  text
}
