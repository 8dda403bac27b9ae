import ./riddles

fn room_with(tile_count: Int) -> Room {
  Room(
    riddles.parse("dream You're in one"),
    List.filled_by(tile_count, id => Tile { id, letter: 'a', origin: :strange }),
  )
}

fn overlap(a: Spot, b: Spot) -> Bool {
  reach = (a.size + b.size) / 2.0
  (a.x - b.x).abs() < reach and (a.y - b.y).abs() < reach
}

test "however many letters are borrowed, every spot is on the board and clear of the others" {
  room = room_with(each(1..=20))
  spots =
    List.filled_by(5, slot => slot_spot(room, slot)) + room.rack.map(tile => tile_spot(room, tile))
  for index, spot in spots {
    half = spot.size / 2.0
    expect half <= spot.x <= 100.0 - half and half <= spot.y <= height(room) - half
    expect not spots[..index].any(other => overlap(spot, other))
  }
}
