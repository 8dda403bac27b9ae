// What one tab has played since it was opened. Each save copies it into the newest diary, so
// nothing depends on an earlier save having worked.
import time { DayNumber }
import ./diary { Diary, Entry, Occasion }
import ./playthrough { Playthrough }

pub type Notebook {
  pub readonly own: Diary = Diary {},
  // The nights whose moves have changed here since the last save that the browser accepted.
  pub readonly unsaved: Set<Int> = Set(),
}
  claim every night in @unsaved { @own.entries.has(night) }

pub fn Notebook.new() -> Notebook { Notebook {} }

pub fn Notebook.note(edit self, played: Playthrough, occasion: Occasion) {
  claim @own.has_recorded(old @own, played, occasion)

  spec number = played.night.plan.number
  claim every other: Int {
    @unsaved.has(other) == ((old @unsaved).has(other) or (other == number and occasion != :visit))
  }

  @own.record(played, occasion)

  // A night that was only looked at has no moves to put in place of another tab's.
  if occasion is not :visit { @unsaved.add(played.night.plan.number) }
}

pub fn Notebook.mark_saved(edit self) {
  claim identical(@own, old @own) and @unsaved.is_empty()

  @unsaved.clear()
}

// All of a night's entry but its stars.
pub spec fn play_of(diary: Diary, night: Int) -> Entry { Entry { ..diary.entry(night), stars: 0 } }

pub fn Notebook.copy_into(self, edit diary: Diary) {
  claim diary.last_night == @own.last_night

  // Each night has the better of its two lots of stars, and a date that's on time in either is so.
  claim every night: Int {
    diary.entry(night).stars == max((old diary).entry(night).stars, @own.entry(night).stars)
  }

  claim every day: DayNumber {
    diary.on_time.has(day) == ((old diary).on_time.has(day) or @own.on_time.has(day))
  }

  // A night has this tab's moves if they're still to be saved, and otherwise keeps the diary's.
  claim every night: Int {
    play_of(diary, night)
      == if @unsaved.has(night) { play_of(@own, night) } else { play_of(old diary, night) }
  }

  claim every night: Int {
    diary.entries.has(night) == ((old diary).entries.has(night) or @own.entries.has(night))
  }

  for night, entry in @own.entries {
    kept = diary.entry(night)
    stars = max(kept.stars, entry.stars)
    diary.entries[night] = Entry { ..if @unsaved.has(night) { entry } else { kept }, stars }
  }

  for day in @own.on_time { diary.on_time.add(day) }
  diary.last_night = @own.last_night
}
