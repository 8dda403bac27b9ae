// A night is a stack of rooms. The sleeper acts only in the deepest, while the rest wait above it.
import ./dreams { Wish }
import ./letters { Letter }
import ./plans { Plan, bedroom_size }
import ./room { Memory, Room, in_rack, smallest_size }

// How many dreams can be open at once.
pub const depth_limit = bedroom_size - smallest_size

// A room whose sleeper is dreaming of a letter for this gap.
pub data Waiting { room: Room, gap: Int } where room.is_gap(gap)

// `above` begins with the bedroom, unless that's the current room.
pub type Night {
  pub readonly plan: Plan,
  pub readonly above: List<Waiting>,
  pub readonly current: Room,
}
  claim @above.size <= depth_limit
  // Each dream is smaller than the room that it's in.
  claim every depth, waiting in @above { waiting.room.size() == bedroom_size - depth }
  claim @current.size() == bedroom_size - @above.size
  // The bedroom's riddle is the night's own.
  claim (@above.first()?.room else @current).riddle == @plan.riddle

pub fn Night.new(plan: Plan) -> Night {
  claim result.plan == plan and result.depth() == 0 and result.current.word().is_empty()

  // Nothing has been dreamed or whispered yet.
  claim every tile in result.current.rack { tile.origin is :bedside }
  claim result.current.whispered == []

  Night { plan, above: [], current: plan.bedroom() }
}

pub fn Night.depth(self) -> Int { @above.size }

pub fn Night.is_awake(self) -> Bool {
  claim result == (@above.size == 0 and @current.word() == @plan.riddle.answer)

  @above.is_empty() and @current.is_answered()
}

pub fn Night.can_dream(self, gap: Int) -> Bool { @depth() < depth_limit and @current.is_gap(gap) }

pub fn Night.can_carry(self) -> Bool { @depth() > 0 and @current.is_spelled() }

pub fn Night.lay(edit self, index: Int, slot: Int) {
  require 0 <= index < @current.rack.size and 0 <= slot < @current.size()

  @current.lay(index, slot)
}

pub fn Night.lift(edit self, slot: Int) {
  require 0 <= slot < @current.size()

  @current.lift(slot)
}

pub fn Night.clear(edit self) { @current.clear() }

pub fn Night.whisper(edit self, gap: Int) { @current.whisper(gap) }

// The dream behind a gap. It's given nothing else of the night, so nothing else can change it.
pub fn dream_behind(plan: Plan, answer: [Letter], word: [Letter], gap: Int) -> Room {
  require smallest_size < answer.size <= bedroom_size and not answer.has('q')
  require 0 <= gap < answer.size

  var seed = gap
  for letter in answer { seed = seed *% 31 +% Int(letter) }
  size = answer.size - 1
  gaps = plan.gaps_at(bedroom_size - size)
  dreams.conjure(Wish { inherited: word, wanted: answer[gap], size, gaps, seed })
}

// Falls asleep in a gap of the current word.
pub fn Night.dream(edit self, gap: Int) {
  require @can_dream(gap)
  spec before = old @current
  claim @above == old @above + [Waiting { room: before, gap }] and @plan == old @plan
  claim @current == dream_behind(@plan, before.riddle.answer, before.word(), gap)

  // The dream's rack is the unfinished word and three strange letters.
  claim dreams.inherits(@current.rack, before.word())
  claim @current.riddle.answer.has(before.riddle.answer[gap])
  claim in_rack(@current.rack, before.riddle.answer[gap]) > 0

  dream = dream_behind(@plan, @current.riddle.answer, @current.word(), gap)
  @above.push(Waiting { room: replace(edit @current, dream), gap })
}

// Leaves the current dream with nothing.
pub fn Night.abandon(edit self) {
  require @depth() > 0
  claim @current == (old @above)[old @depth() - 1].room
  claim @above == (old @above)[..old @depth() - 1] and @plan == old @plan

  waiting = @above.pop() else panic("a dream has a room above it")
  @current = waiting.room
}

// Finishes the current dream, and takes the letter in this slot to the gap above.
pub fn Night.carry(edit self, slot: Int) {
  proved require @can_carry() and 0 <= slot < @current.size()
  spec parent = (old @above)[old @depth() - 1]
  spec chosen = (old @current).slots[slot]?.letter
  claim chosen is some(letter) and @current.has_received(parent.room, parent.gap, letter)
  claim @current.remembers(parent.room, old @current, slot)
  claim @above == (old @above)[..old @depth() - 1] and @plan == old @plan

  tile = @current.slots[slot] else panic("a finished word has no gaps")
  memory = Memory { word: @current.word(), carried: slot, is_lucid: not @current.is_answered() }
  memories = [memory] + @current.memories()
  waiting = @above.pop() else panic("a dream has a room above it")
  @current = waiting.room
  @current.receive(waiting.gap, tile.letter, memories)
}
