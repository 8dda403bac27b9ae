// The night on screen, and all that the player's hands can do to it.
import json
import storage
import ./cursor
import ./device
import ./diary { Diary, Occasion }
import ./letters { Letter }
import ./moves { Move }
import ./music_box
import ./notebook { Notebook }
import ./plans { Plan }
import ./playthrough { Playthrough }
import ./room { Room }
import ./sitting { Sitting }
import ./tunes

const closing_time = 800ms
const diary_key = "diary"

pub live saved = storage.slot(diary_key, Diary {}, on.outside_change: catch_up())

var notebook = Notebook()

var sitting = Sitting(@saved.value.reopen())

pub live night = @sitting.played.night

// Whether the player is being asked if they really want to leave the dream.
pub live is_asking = @sitting.is_asking

// That night, with the moves that have been made in it.
pub live played = @sitting.played

// Unless the browser has refused to save them, those are the moves that a reload would replay.
tested claim @saved.has_failed or @saved.value.entry(@night.plan.number).records(@played)

// The gap that the next letter goes into, and that a dream would open in.
pub var chosen = cursor.first_gap(@night.current)

tested claim @night.current.is_gap(@chosen) or @night.current.is_full()

// A letter that was just typed and couldn't be used.
pub var refused: Letter? = none

// Whether that letter was typed for the chosen gap, and not to be carried back.
live is_gap_refused = @refused is not none and not @night.current.is_full()

// A dream that has ended, but is still shrinking away in the picture. Play doesn't wait for it.
pub var closing: Room? = none

// The id of the tile that the last move brought back from a dream, if it did.
pub live just_carried: Int? = if @played.history.last() is some(:carry(_)) {
  @night.current.tiles().last()?.id
} else {
  none
}

fn load(take loaded: Playthrough) {
  @sitting = Sitting(loaded)
  @closing = none
  choose(cursor.first_gap(@night.current))
}

fn save(occasion: Occasion) {
  @notebook.note(@played, occasion)
  write()
}

fn write() {
  latest = copy @notebook
  if @saved.has_failed {
    // The slot holds on to a value that was refused. Until it's set, it takes in nothing that
    // another tab has saved, and won't save a change over that either.
    var diary = json.try_decode<Diary>(Storage.get(:local, diary_key) else "") else Diary {}
    latest.copy_into(edit diary)
    @saved.set(diary)
  } else {
    @saved.change(it => latest.copy_into(edit it))
  }

  if not @saved.has_failed { @notebook.mark_saved() }

  // If that came upon another tab's save, the night may have moves that haven't been seen here.
  catch_up()
}

// Takes in what other tabs have saved. After a refused save, that means trying it again.
fn read_again() {
  if @saved.has_failed { write() } else { @saved.read_again() }
}

// Another tab may be playing the same night, and a move here would overwrite what it has done.
fn catch_up() {
  plan = @night.plan
  if not @saved.value.entry(plan.number).records(@played) { load(@saved.value.resume(plan)) }
}

// A tab that was frozen may not have been told of another's moves. If so, this catches up with
// them.
fn has_missed_moves() -> Bool {
  seen = copy @played
  read_again()
  @played != seen
}

// Goes to a night, wherever it was left.
pub fn resume(plan: Plan) {
  read_again()
  load(@saved.value.resume(plan))
  save(:visit)
}

pub fn start_over() {
  load(Playthrough(@night.plan, []))
  save(:rewind)
}

fn play(move: Move, is_joined: Bool = false) -> Bool {
  before = copy @night.current
  if has_missed_moves() or not @sitting.play(move, is_joined: is_joined) { return false }
  follow(move, before)
  true
}

// Saves a move that has just been made in this room, and lets it be seen and heard.
fn follow(move: Move, before: Room) {
  save(:move(device.look()))
  music_box.play(tunes.tune_for(move, @night))
  show_descent(move.descent(), before)
}

pub fn undo() {
  before = copy @night
  if has_missed_moves() or not @sitting.undo() { return }
  save(:rewind)
  show_descent(@night.depth() - before.depth(), before.current)
  choose(cursor.after_undo(@night, before))
}

fn show_descent(descent: Int, before: Room) {
  if descent < 0 { close(before) }
  if descent > 0 { @closing = none }
}

action close(dream: Room) {
  restart if running

  @closing = dream
  await sleep(closing_time)
  @closing = none
}

pub fn choose(gap: Int) {
  @chosen = gap
  @refused = none
}

// Takes back a refused letter, and keeps its gap chosen.
pub fn forget_refusal() { @refused = none }

pub fn choose_next() { choose(cursor.next_gap(@night.current, @chosen)) }

pub fn choose_previous() { choose(cursor.previous_gap(@night.current, @chosen)) }

fn lay(tile: Int, slot: Int, is_joined: Bool = false) {
  if play(:lay(tile, slot), is_joined: is_joined) { choose(cursor.next_gap(@night.current, slot)) }
}

fn lift(slot: Int) {
  if play(:lift(slot)) { choose(slot) }
}

pub fn erase() {
  if @is_gap_refused { return forget_refusal() }
  lift(cursor.slot_to_erase(@night.current, @chosen))
}

pub fn clear() {
  if play(:clear) { choose(0) }
}

pub fn whisper() {
  if play(:whisper(@chosen)) { choose(@chosen) }
}

pub fn dream(gap: Int) {
  if play(:dream(gap)) { choose(0) }
}

// Leaves the dream, or asks first if it holds a carried letter.
pub fn abandon() {
  gap = @night.above.last()?.gap else return
  if play(:abandon) { choose(gap) }
}

pub fn stay() { @sitting.stay() }

pub fn agree_to_leave() {
  before = copy @night.current
  gap = @night.above.last()?.gap else return
  if has_missed_moves() or not @sitting.leave() { return }
  follow(:abandon, before)
  choose(gap)
}

fn carry(slot: Int) {
  if play(:carry(slot)) { choose(cursor.first_gap(@night.current)) }
}

// A tile on the rack goes into the word. One in the word comes out, or is carried back if the word
// is finished.
pub fn press_tile(id: Int) {
  match @night.current.slot_of(id) {
    some(slot) => if @night.can_carry() { carry(slot) } else { lift(slot) }
    none => if not @night.current.is_full() { lay(id, @chosen) }
  }
}

// Puts a dragged tile in a slot, or else on the rack. Two tiles of the word change places. To Undo,
// it's all one move.
pub fn put_tile(id: Int, target: Int?) {
  if has_missed_moves() { return }
  source = @night.current.slot_of(id)
  if source is some(slot) { lift(slot) }
  slot = target else return
  displaced = @night.current.slots[slot]?.id
  lay(id, slot, is_joined: source is not none)
  if (displaced, source) is (some(other), some(vacated)) { lay(other, vacated, is_joined: true) }
}

// A letter that the rack lacks keeps its gap chosen, ready to be dreamed. A letter that's typed
// next skips that gap, so that a whole answer can be typed straight through.
pub fn type_letter(letter: Letter) {
  if @night.can_carry() { return carry_letter(letter) }
  if @night.current.is_full() { return }
  if @is_gap_refused { choose_next() }
  match @night.current.rack.first_where(tile => tile.letter == letter)?.id {
    some(id) => lay(id, @chosen)
    none => @refused = letter
  }
}

fn carry_letter(letter: Letter) {
  match @night.current.word().find(letter) {
    some(slot) => carry(slot)
    none => @refused = letter
  }
}
