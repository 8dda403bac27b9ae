// Where things go on the board. Lengths are in hundredths of the board's width.
import ./room { Room, Tile }

const slot_pitch = 16.6
const well_pitch = 12.4
const wells_in_a_row = 8
const rack_top = 22.0

pub const held_size = 16.5

// A square, given by its middle and its side.
pub data Spot { x: F64, y: F64, size: F64 }

pub fn Spot.covers(self, x: F64, y: F64) -> Bool {
  max((x - @x).abs(), (y - @y).abs()) <= @size / 2.0
}

pub fn slot_spot(room: Room, slot: Int) -> Spot {
  Spot { x: centered(slot, room.size(), slot_pitch), y: slot_pitch / 2.0, size: 15.0 }
}

// A well is a tile's place on the rack.
pub fn well_spot(room: Room, id: Int) -> Spot {
  row = id / wells_in_a_row
  in_row = min(well_count(room) - row * wells_in_a_row, wells_in_a_row)
  Spot {
    x: centered(id % wells_in_a_row, in_row, well_pitch),
    y: rack_top + (F64(row) + 0.5) * well_pitch,
    size: 11.4,
  }
}

fn centered(index: Int, count: Int, pitch: F64) -> F64 {
  50.0 + (F64(index) - F64(count - 1) / 2.0) * pitch
}

// A borrowed tile needs a well only once it has been taken out of the word.
pub fn well_count(room: Room) -> Int {
  dealt = room.tiles().count(tile => tile.origin is not :borrowed(_))
  max(dealt, room.rack.map(tile => tile.id + 1).max() else 0)
}

pub fn height(room: Room) -> F64 {
  rack_top + F64(max(well_count(room), 1).ceil_div(wells_in_a_row)) * well_pitch
}

pub fn tile_spot(room: Room, tile: Tile) -> Spot {
  if room.slot_of(tile.id) is some(slot) { slot_spot(room, slot) } else { well_spot(room, tile.id) }
}

// The slot that a dragged tile is over, if any.
pub fn slot_under(room: Room, held: Spot) -> Int? {
  for slot in 0..room.size() {
    spot = slot_spot(room, slot)
    if (held.x - spot.x).abs() <= slot_pitch / 2.0
        and (held.y - spot.y).abs() <= 0.75 * slot_pitch {
      return slot
    }
  }

  none
}

// The id and the spot of the tile that lies at this point, once every tile has stopped sliding.
pub fn tile_under(room: Room, point: Spot) -> (Int, Spot)? {
  for tile in room.tiles() {
    spot = tile_spot(room, tile)
    if spot.covers(point.x, point.y) { return (tile.id, spot) }
  }

  none
}
