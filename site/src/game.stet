// The night that's being played, and all that the player's hands can do to it.
import ./cursor
import ./letters { Letter }
import ./moves { Move }
import ./night { Night }
import ./plans { Plan }
import ./room { Room }

const closing_time = 800ms

pub var tonight = Night(plans.all[0])

// The moves that have been made tonight.
pub var history: List<Move> = []

// The gap that the next letter goes into, and that a dream would open in.
pub var chosen = 0

// A letter that was just typed and couldn't be used.
pub var refused: Letter? = none

// A dream that has ended, but is still shrinking away in the picture. Play doesn't wait for it.
pub var closing: Room? = none

fn begin(plan: Plan) {
  @tonight = Night(plan)
  @history = []
  @closing = none
  choose(0)
}

pub fn start_over() { begin(copy @tonight.plan) }

pub fn begin_next() {
  begin(plans.numbered(@tonight.plan.number + 1) else plans.all[0])
}

fn play(move: Move) -> Bool {
  before = copy @tonight.current
  if @tonight.is_awake() or not moves.play(edit @tonight, move) { return false }
  @history.push(move)
  if move.descent() < 0 { close(before) }
  if move.descent() > 0 { @closing = none }
  true
}

action close(dream: Room) {
  restart if running

  @closing = dream
  await sleep(closing_time)
  @closing = none
}

pub fn choose(gap: Int) {
  @chosen = gap
  @refused = none
}

pub fn choose_next() { choose(cursor.next_gap(@tonight.current, @chosen)) }

pub fn choose_previous() { choose(cursor.previous_gap(@tonight.current, @chosen)) }

fn lay(tile: Int, slot: Int) {
  if play(:lay(tile, slot)) { choose(cursor.next_gap(@tonight.current, slot)) }
}

fn lift(slot: Int) {
  if play(:lift(slot)) { choose(slot) }
}

pub fn erase() { lift(cursor.slot_to_erase(@tonight.current, @chosen)) }

pub fn clear() {
  if play(:clear) { choose(0) }
}

pub fn whisper() {
  if play(:whisper(@chosen)) { choose(@chosen) }
}

pub fn dream(gap: Int) {
  if play(:dream(gap)) { choose(0) }
}

pub fn abandon() {
  gap = @tonight.above.last()?.gap else return
  if play(:abandon) { choose(gap) }
}

fn carry(slot: Int) {
  if play(:carry(slot)) { choose(cursor.first_gap(@tonight.current)) }
}

// A tile on the rack goes into the word. One in the word comes out, or is carried back if the word
// is finished.
pub fn press_tile(id: Int) {
  match @tonight.current.slot_of(id) {
    some(slot) => if @tonight.can_carry() { carry(slot) } else { lift(slot) }
    none => if not @tonight.current.is_full() { lay(id, @chosen) }
  }
}

// A letter that the rack lacks leaves a gap, so that a whole answer can be typed straight through.
pub fn type_letter(letter: Letter) {
  if @tonight.can_carry() { return carry_letter(letter) }
  if @tonight.current.is_full() { return }
  if @tonight.current.rack.first_where(tile => tile.letter == letter)?.id is some(id) {
    return lay(id, @chosen)
  }

  choose_next()
  @refused = letter
}

fn carry_letter(letter: Letter) {
  match @tonight.current.word().find(letter) {
    some(slot) => carry(slot)
    none => @refused = letter
  }
}
