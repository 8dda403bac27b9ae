// One bedroom's puzzle: a riddle, a slot for each letter of its answer, and a rack of tiles.
import ./dictionary
import ./letters { Letter, copies }
import ./riddles { Riddle }

part proofs/room

// The word of the deepest room has this many letters.
pub const smallest_size = 3

// A finished dream, as the sleeper remembers it. `carried` is the position of the letter that came
// back. A dream is lucid if its word wasn't the riddle's answer.
pub data Memory { word: List<Letter>, carried: Int, is_lucid: Bool = false }

// A tile from a dream remembers that dream, and then each dream that was finished inside it.
pub type Origin = bedside | inherited | strange | borrowed(List<Memory>)

// A tile's id is its place on the rack, which it keeps while it's in a slot.
pub data Tile { id: Int, letter: Letter, origin: Origin }

pub type Room {
  pub readonly riddle: Riddle,
  pub readonly slots: List<Tile?>,
  pub readonly rack: List<Tile>,
  // The slots whose letters have been given away as hints.
  pub readonly whispered: List<Int> = [],
}
  claim @slots.size == @riddle.answer.size
  // The tiles are numbered from 0, and no two have the same id.
  claim every id: Int {
    with_id(@rack, @slots, id) == Int(0 <= id < tile_count(@rack, @slots))
  }
  // There's no dreaming in the deepest room, so it has every letter that its answer needs.
  claim if @slots.size <= smallest_size {
    every letter: Letter {
      in_rack(@rack, letter) + in_slots(@slots, letter) >= copies(@riddle.answer, letter)
    }
  }

pub spec fn in_rack(rack: [Tile], letter: Letter) -> Int {
  rack.count(tile => tile.letter == letter)
}

pub spec fn in_slots(slots: [Tile?], letter: Letter) -> Int {
  slots.count(slot => slot?.letter == letter)
}

pub spec fn laid_count(slots: [Tile?]) -> Int { slots.count(slot => slot is not none) }

pub spec fn tile_count(rack: [Tile], slots: [Tile?]) -> Int { rack.size + laid_count(slots) }

pub spec fn with_id(rack: [Tile], slots: [Tile?], id: Int) -> Int {
  rack.count(tile => tile.id == id) + slots.count(slot => slot?.id == id)
}

// Whether each tile's id is its place in the list.
pub spec fn is_numbered(tiles: [Tile]) -> Bool {
  every id, tile in tiles { tile.id == id }
}

// Whether the tile is on the rack or in the word.
pub spec fn Room.holds(self, tile: Tile) -> Bool { @rack.has(tile) or @slots.has(some(tile)) }

// How many of the room's tiles have this letter, wherever they are.
pub spec fn Room.supply(self, letter: Letter) -> Int {
  in_rack(@rack, letter) + in_slots(@slots, letter)
}

// Whether two rooms have the same riddle and the same tiles, however those are arranged. A tile is
// the same only if its id, its letter and its origin all are.
pub spec fn Room.is_rearranged(self, other: Room) -> Bool {
  @riddle == other.riddle
    and tile_count(@rack, @slots) == tile_count(other.rack, other.slots)
    and (every letter: Letter { @supply(letter) == other.supply(letter) })
    and (every tile: Tile { @holds(tile) == other.holds(tile) })
}

pub fn Room.new(take riddle: Riddle, take rack: List<Tile>) -> Room {
  proved require is_numbered(rack)
  proved require riddle.answer.size > smallest_size
    or every letter: Letter { in_rack(rack, letter) >= copies(riddle.answer, letter) }
  claim result.riddle == riddle and result.rack == rack and result.whispered == []
  claim every slot in result.slots { slot is none }

  slots: List<Tile?> = List.filled(riddle.answer.size, none)
  Room { riddle, slots, rack }
}

pub fn Room.size(self) -> Int { @slots.size }

pub fn Room.is_gap(self, slot: Int) -> Bool {
  claim result == (@slots.get(slot) is some(none))

  0 <= slot < @slots.size and @slots[slot] is none
}

// The letters that are in the slots, from left to right, without the gaps.
pub fn Room.word(self) -> List<Letter> {
  claim result.size == laid_count(@slots)

  // A tile's letter comes after those of the tiles on its left.
  claim every at, slot in @slots {
    if slot is some(tile) { result[laid_count(@slots[..at])] == tile.letter }
  }

  @slots.filter_map(slot => slot?.letter)
}

pub fn Room.is_full(self) -> Bool {
  claim result == not any slot in 0..@slots.size { @is_gap(slot) }

  @slots.all(slot => slot is not none)
}

// Whether the slot holds the letter that the riddle's answer has there.
pub fn Room.is_right(self, slot: Int) -> Bool {
  require 0 <= slot < @slots.size

  @slots[slot]?.letter == @riddle.answer[slot]
}

pub fn Room.is_answered(self) -> Bool {
  claim result == every slot in 0..@slots.size { @slots[slot]?.letter == @riddle.answer[slot] }
  claim result == (@word() == @riddle.answer)

  for slot in 0..@slots.size {
    if not @is_right(slot) { return false }
  }

  true
}

// Whether the slots hold a built-in word, which needn't be the riddle's answer.
pub fn Room.is_spelled(self) -> Bool {
  spec word = @word()
  claim result == (word.size == @slots.size and (word == @riddle.answer or dictionary.has(word)))

  // A shorter word, with gaps around it or in it, doesn't count.
  claim if result {
    every slot in @slots { slot is not none }
  }

  @is_answered() or (@is_full() and dictionary.has(@word()))
}

// All of the room's tiles, in the order that they arrived.
pub fn Room.tiles(self) -> List<Tile> {
  claim is_numbered(result) and result.size == tile_count(@rack, @slots)
  claim every tile: Tile { result.has(tile) == @holds(tile) }

  sorted = (@rack + @slots.filter_map(slot => slot)).sorted_by(tile => tile.id)
  spec unsorted = @rack + @slots.filter_map(slot => slot)
  prove every id: Int {
    unsorted.count(tile => tile.id == id) == with_id(@rack, @slots, id)
  }

  proof sorting_numbers_them(unsorted, sorted)
  sorted
}

// The slot that holds the tile with this id, or none if it isn't in the word.
pub fn Room.slot_of(self, id: Int) -> Int? {
  claim if result is some(at) { 0 <= at < @slots.size }
  claim every at, slot in @slots { (result == at) == (slot?.id == id) }

  proof at_most_one_slot(@slots, id)
  @slots.find_where(slot => slot?.id == id)
}

// How many of the room's tiles were carried back from a dream, whether or not they're laid.
pub fn Room.carried_count(self) -> Int {
  claim result
    == @rack.count(tile => tile.origin is :borrowed(_))
      + @slots.count(slot => slot?.origin is some(:borrowed(_)))

  (@rack + @slots.filter_map(slot => slot)).count(tile => tile.origin is :borrowed(_))
}

// The dreams that have been finished in this room, each followed by those inside it.
pub fn Room.memories(self) -> List<Memory> {
  claim result == @remembered()

  var memories = List<Memory>()
  for id, tile in @tiles() {
    // A tile's place in this list is its id.
    invariant memories == range_list(0, id).flat_map(earlier => @dreams_of(earlier))

    proof id_names_one_tile(self, id)
    if tile.origin is :borrowed(dreams) { memories.extend(dreams) }
  }

  memories
}

// The dreams that the room's tiles came from, in the order of their ids.
pub spec fn Room.remembered(self) -> [Memory] {
  opaque
  range_list(0, tile_count(@rack, @slots)).flat_map(id => @dreams_of(id))
}

pub spec fn Room.dreams_of(self, id: Int) -> [Memory] {
  if @tile(id)?.origin is some(:borrowed(dreams)) { dreams } else { [] }
}

pub spec fn Room.tile(self, id: Int) -> Tile? {
  opaque
  if @slots.find_where(slot => slot?.id == id) is some(at) { return @slots[at] }
  @rack.first_where(tile => tile.id == id)
}

// Puts the slot's tile back on the rack, if it has one.
pub fn Room.lift(edit self, slot: Int) {
  require 0 <= slot < @slots.size
  claim @is_rearranged(old self)
  claim @slots[slot] is none
  claim every other in 0..@slots.size { other == slot or @slots[other] == old @slots[other] }

  if @slots[slot].take() is some(tile) { @rack.push(tile) }
}

// Moves the tile at this index of `rack` to a slot. A tile that was there goes back on the rack.
pub fn Room.lay(edit self, index: Int, slot: Int) {
  require 0 <= index < @rack.size and 0 <= slot < @slots.size
  claim @is_rearranged(old self)
  claim @slots[slot] == old @rack[index]
  claim every other in 0..@slots.size { other == slot or @slots[other] == old @slots[other] }

  tile = @rack.remove(index)
  if replace(edit @slots[slot], tile) is some(displaced) { @rack.push(displaced) }
}

// Puts every tile back on the rack.
pub fn Room.clear(edit self) {
  claim @is_rearranged(old self)
  claim every slot in @slots { slot is none }

  for slot in 0..@slots.size { @lift(slot) }
}

// The answer's letter for this slot, if it has been whispered.
pub fn Room.whisper_at(self, slot: Int) -> Letter? {
  if @whispered.has(slot) { @riddle.answer.get(slot) } else { none }
}

pub fn Room.can_whisper(self, gap: Int) -> Bool { @is_gap(gap) and not @whispered.has(gap) }

pub fn Room.whisper(edit self, gap: Int) { @whispered.push(gap) }

// Fills a gap with a new tile, which has come from a dream.
pub fn Room.receive(edit self, gap: Int, letter: Letter, take memories: List<Memory>) {
  require @is_gap(gap)
  claim @has_received(old self, gap, letter)
  claim @remembered() == old @remembered() + old memories

  id = @rack.size + @slots.count(slot => slot is not none)
  @slots[gap] = Tile { id, letter, origin: :borrowed(memories) }
  proof new_tile_adds_its_dreams(old self, self, gap)
}

// Whether this room is `before` with the letter in what was a gap, and nothing else has changed.
pub spec fn Room.has_received(self, before: Room, gap: Int, letter: Letter) -> Bool {
  before.is_gap(gap)
    and @riddle == before.riddle
    and @rack == before.rack
    and @whispered == before.whispered
    and @slots[gap]?.letter == letter
    and every other in 0..@slots.size { other == gap or @slots[other] == before.slots[other] }
}

// Whether this room remembers all that `before` did, then `dream`, and then the dreams inside that.
pub spec fn Room.remembers(self, before: Room, dream: Room, carried: Int) -> Bool {
  word = dream.word()
  memory = Memory { word, carried, is_lucid: word != dream.riddle.answer }
  @remembered() == before.remembered() + [memory] + dream.remembered()
}
