// Lemmas about tiles' ids, which turn "each id is counted once" into facts about positions.
part of room

proof fn at_most_one_slot(slots: [Tile?], id: Int) {
  require slots.count(slot => slot?.id == id) <= 1
  claim every later in 0..slots.size {
    every earlier in 0..later { slots[earlier]?.id != id or slots[later]?.id != id }
  }

  if slots.size > 0 { at_most_one_slot(slots[..slots.size - 1], id) }
}

proof fn at_most_one_tile(tiles: [Tile], id: Int) {
  require tiles.count(tile => tile.id == id) <= 1
  claim every later in 0..tiles.size {
    every earlier in 0..later { tiles[earlier].id != id or tiles[later].id != id }
  }

  if tiles.size > 0 { at_most_one_tile(tiles[..tiles.size - 1], id) }
}

proof fn sorting_numbers_them(unsorted: [Tile], sorted: [Tile]) {
  require every id: Int {
    unsorted.count(tile => tile.id == id) == Int(0 <= id < unsorted.size)
  }

  require is_permutation(sorted, unsorted)
  require every at in 1..sorted.size { sorted[at - 1].id <= sorted[at].id }
  claim is_numbered(sorted)

  prove every tile in sorted { 0 <= tile.id < sorted.size } by {
    prove sorted.count(other => other.id == tile.id) > 0
  }

  prove every at in 1..sorted.size { sorted[at - 1].id < sorted[at].id } by {
    at_most_one_tile(sorted, sorted[at].id)
  }
}

pub proof fn id_names_one_tile(room: Room, id: Int) {
  claim every tile: Tile {
    (room.tile(id) == tile) == (room.holds(tile) and tile.id == id)
  }

  prove with_id(room.rack, room.slots, id) <= 1
}

// The dreams that are remembered depend on which tiles there are, and not on where they lie.
pub proof fn rearranging_keeps_dreams(before: Room, after: Room) {
  require after.is_rearranged(before)
  claim after.remembered() == before.remembered()

  spec count = tile_count(before.rack, before.slots)
  prove every id: Int { after.tile(id) == before.tile(id) } by { id_names_one_tile(before, id) }

  flat_map_same(
    range_list(0, count),
    id => after.dreams_of(id),
    range_list(0, count),
    id => before.dreams_of(id),
  )
}

proof fn new_tile_adds_its_dreams(before: Room, after: Room, gap: Int) {
  spec count = tile_count(before.rack, before.slots)

  require before.is_gap(gap) and after.rack == before.rack and after.slots.size == before.slots.size
  require after.slots == before.slots.with_item_at(gap, after.slots[gap])
    and after.slots[gap]?.id == count

  claim after.tile(count) == after.slots[gap]
  claim after.remembered() == before.remembered() + after.dreams_of(count)

  id_names_one_tile(after, count)
  prove every id in 0..count { after.tile(id) == before.tile(id) } by {
    id_names_one_tile(before, id)
    id_names_one_tile(after, id)
  }

  flat_map_same(
    range_list(0, count),
    id => after.dreams_of(id),
    range_list(0, count),
    id => before.dreams_of(id),
  )
  prove tile_count(after.rack, after.slots) == count + 1
}
