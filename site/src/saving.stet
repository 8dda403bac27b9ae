// Keeps the night on screen in step with the browser's diary, which other tabs save to as well.
import json
import storage
import ./diary { Diary, Occasion }
import ./game
import ./notebook { Notebook }

const diary_key = "diary"

live slot = storage.slot(diary_key, Diary {}, on.outside_change: follow_diary())

// What's saved, or what would have been if the browser hadn't refused it. As a live value, this
// made each move slower while storage was full.
pub fn diary() -> Diary { @slot.value }

var notebook = Notebook()

// Unless the browser has refused to save them, a reload would replay the moves that are on screen.
tested claim @slot.has_failed or diary().entry(game.night.plan.number).records(game.played)

// Saves the night on screen, and all else that this tab has played.
pub fn save(occasion: Occasion) {
  @notebook.note(game.played, occasion)
  save_notebook()
}

fn save_notebook() {
  latest = copy @notebook
  if @slot.has_failed {
    // The slot holds on to a value that was refused. Until it's set, it takes in nothing that
    // another tab has saved, and won't save a change over that either.
    var stored = json.try_decode<Diary>(Storage.get(:local, diary_key) else "") else Diary {}
    latest.copy_into(edit stored)
    @slot.set(stored)
  } else {
    @slot.change(it => latest.copy_into(edit it))
  }

  if not @slot.has_failed { @notebook.mark_saved() }

  // If that came upon another tab's save, the night may have moves that haven't been seen here.
  follow_diary()
}

// Replaces the night on screen if the diary has other moves for it. Another tab is playing it too,
// and a move here would overwrite what that one has done.
fn follow_diary() {
  plan = game.night.plan
  if not diary().entry(plan.number).records(game.played) { game.load(diary().resume(plan)) }
}

// What a sync did to the night on screen.
pub type Synced = night_kept | night_replaced

// Tries again to save what was refused, and takes in what other tabs have saved, since a tab that
// was frozen may not have been told. If that replaces the night, the caller drops any move that
// was meant for it.
pub fn sync() -> Synced {
  seen = copy game.played
  if @slot.has_failed { save_notebook() } else { @slot.read_again() }
  if game.played == seen { :night_kept } else { :night_replaced }
}
