// The night on screen, with its cursor, and the moves that the player can make in it.
import ./cursor
import ./device
import ./letters { Letter }
import ./moves { Move }
import ./music_box
import ./plans { Plan }
import ./playthrough { Playthrough }
import ./room { Room }
import ./saving
import ./sitting { Sitting }
import ./tunes

const closing_time = 800ms

// saving.stet has to start first for this, so app.stet reaches it by way of this file.
var sitting = Sitting(saving.diary().reopen())

pub live night = @sitting.played.night

// That night, with the moves that have been made in it.
pub live played = @sitting.played

// Whether the player is being asked if they really want to leave the dream.
pub live is_asking = @sitting.is_asking

// The gap that the next letter goes into, and that a dream would open in.
pub var chosen = cursor.first_gap(@night.current)

tested claim @night.current.is_gap(@chosen) or @night.current.is_full()

// A letter that was just typed and couldn't be used.
pub var refused: Letter? = none

// Whether that letter was typed for the chosen gap, and not to be carried back.
live is_gap_refused = @refused is not none and not @night.current.is_full()

// A dream that has ended, but is still shrinking away in the picture. Play doesn't wait for it.
pub var closing: Room? = none

// The id of the tile that the last move brought back from a dream, if it did.
pub live just_carried: Int? = if @played.history.last() is some(:carry(_)) {
  @night.current.tiles().last()?.id
} else {
  none
}

// Puts another night on screen, or another play of this one. It saves nothing.
pub fn load(take loaded: Playthrough) {
  @sitting = Sitting(loaded)
  @closing = none
  choose(cursor.first_gap(@night.current))
}

// Goes to a night, wherever it was left.
pub fn resume(plan: Plan) {
  _ = saving.sync()
  load(saving.diary().resume(plan))
  saving.save(:visit)
}

pub fn start_over() {
  load(Playthrough(@night.plan, []))
  saving.save(:rewind)
}

fn play(move: Move, is_joined: Bool = false) -> Bool {
  before = copy @night.current
  if saving.sync() is :night_replaced { return false }
  if not @sitting.play(move, is_joined: is_joined) { return false }
  finish_move(move, before)
  true
}

// Saves a move that has just been made in this room, and lets it be seen and heard.
fn finish_move(move: Move, before: Room) {
  saving.save(:move(device.look()))
  music_box.play(tunes.tune_for(move, @night))
  show_descent(move.descent(), before)
}

pub fn undo() {
  before = copy @night
  if saving.sync() is :night_replaced { return }
  if not @sitting.undo() { return }
  saving.save(:rewind)
  show_descent(@night.depth() - before.depth(), before.current)
  choose(cursor.after_undo(@night, before))
}

fn show_descent(descent: Int, before: Room) {
  if descent < 0 { close(before) }
  if descent > 0 { @closing = none }
}

action close(dream: Room) {
  restart if running

  @closing = dream
  await sleep(closing_time)
  @closing = none
}

pub fn choose(gap: Int) {
  @chosen = gap
  @refused = none
}

// Takes back a refused letter, and keeps its gap chosen.
pub fn forget_refusal() { @refused = none }

pub fn choose_next() { choose(cursor.next_gap(@night.current, @chosen)) }

pub fn choose_previous() { choose(cursor.previous_gap(@night.current, @chosen)) }

fn lay(tile: Int, slot: Int, is_joined: Bool = false) {
  if play(:lay(tile, slot), is_joined: is_joined) { choose(cursor.next_gap(@night.current, slot)) }
}

fn lift(slot: Int) {
  if play(:lift(slot)) { choose(slot) }
}

pub fn erase() {
  if @is_gap_refused { return forget_refusal() }
  lift(cursor.slot_to_erase(@night.current, @chosen))
}

pub fn clear() {
  if play(:clear) { choose(0) }
}

pub fn whisper() {
  if play(:whisper(@chosen)) { choose(@chosen) }
}

pub fn dream(gap: Int) {
  if play(:dream(gap)) { choose(0) }
}

// Leaves the dream, or asks first if it holds a carried letter.
pub fn abandon() {
  gap = @night.above.last()?.gap else return
  if play(:abandon) { choose(gap) }
}

pub fn stay() { @sitting.stay() }

pub fn agree_to_leave() {
  before = copy @night.current
  gap = @night.above.last()?.gap else return
  if saving.sync() is :night_replaced { return }
  if not @sitting.leave() { return }
  finish_move(:abandon, before)
  choose(gap)
}

fn carry(slot: Int) {
  if play(:carry(slot)) { choose(cursor.first_gap(@night.current)) }
}

// A tile on the rack goes into the word. One in the word comes out, or is carried back if the word
// is finished.
pub fn press_tile(id: Int) {
  match @night.current.slot_of(id) {
    some(slot) => if @night.can_carry() { carry(slot) } else { lift(slot) }
    none => if not @night.current.is_full() { lay(id, @chosen) }
  }
}

// Puts a dragged tile in a slot, or else on the rack. Two tiles of the word change places. To Undo,
// it's all one move.
pub fn put_tile(id: Int, target: Int?) {
  if saving.sync() is :night_replaced { return }
  source = @night.current.slot_of(id)
  if source is some(slot) { lift(slot) }
  slot = target else return
  displaced = @night.current.slots[slot]?.id
  lay(id, slot, is_joined: source is not none)
  if (displaced, source) is (some(other), some(vacated)) { lay(other, vacated, is_joined: true) }
}

// A letter that the rack lacks keeps its gap chosen, ready to be dreamed. A letter that's typed
// next skips that gap, so that a whole answer can be typed straight through.
pub fn type_letter(letter: Letter) {
  if @night.can_carry() { return carry_letter(letter) }
  if @night.current.is_full() { return }
  if @is_gap_refused { choose_next() }
  match @night.current.rack.first_where(tile => tile.letter == letter)?.id {
    some(id) => lay(id, @chosen)
    none => @refused = letter
  }
}

fn carry_letter(letter: Letter) {
  match @night.current.word().find(letter) {
    some(slot) => carry(slot)
    none => @refused = letter
  }
}
