// Converts between the window's pixels and the board's own units, which layout.stet uses.
import page
import extra/sortable/dragging { Point }
import ../layout { Spot }

// The id of the element that the board's spots are measured in.
pub const id = "surface"

// Where that is in the window, if the board is on screen.
pub fn box() -> page.Rect? { page.rect("#{id}") }

// The spot on the board of a tile that's held at this point of the window.
pub fn held_spot(point: Point, board: page.Rect) -> Spot {
  scale = 100.0 / board.width
  Spot { x: (point.x - board.x) * scale, y: (point.y - board.y) * scale, size: layout.held_size }
}

pub fn in_window(spot: Spot, board: page.Rect) -> Spot {
  scale = board.width / 100.0
  Spot { x: board.x + spot.x * scale, y: board.y + spot.y * scale, size: spot.size * scale }
}
