// The pointers that are down on tiles: where each press began, and what it has become.
import extra/sortable/dragging { Point }
import ../game
import ../layout { Spot }
import ./surface

// A slow or unsteady tap lifts its tile too. It's still a tap until it has gone this many pixels.
const tap_reach = 10.0

// A press that goes beyond a tap's reach is a drag if its tile has been lifted. Otherwise it's a
// swipe, which makes no move.
pub type Gesture = tap | swipe | drag

// `place` is where the tile lay. Both it and `at` are in the window's pixels.
pub data Press { tile: Int, at: Point, time: F64, place: Spot, gesture: Gesture = :tap }

// These are kept by their pointers' ids.
pub var down = Map<Int, Press>()

pub live has_tap = @down.any((_, press) => press.gesture is :tap)

pub fn gesture_of(pointer: Int) -> Gesture? { @down.get(pointer)?.gesture }

pub fn point_of(event: PointerEvent) -> Point { Point { x: event.client_x, y: event.client_y } }

// Returns false if the board has gone.
pub fn begin(touched: Int, event: PointerEvent) -> Bool {
  board = surface.box() else return false
  at = point_of(event)

  // A tile that's still sliding mustn't take a press from one that it's passing over.
  (tile, place) = match layout.tile_under(game.night.current, surface.held_spot(at, board)) {
    some((id, spot)) => (id, surface.in_window(spot, board))
    none => (touched, Spot { x: at.x, y: at.y, size: 2.0 * tap_reach })
  }

  @down[event.id] = Press { tile, at, time: event.time_stamp, place }
  true
}

pub fn follow(pointer: Int, to: Point, is_lifted: Bool = false) {
  press = @down.get(pointer) else return
  if press.gesture is :drag or (to.x - press.at.x).hypot(to.y - press.at.y) <= tap_reach { return }
  @down[pointer] = Press { ..press, gesture: if is_lifted { :drag } else { :swipe } }
}

pub fn end(pointer: Int) { _ = @down.swap_remove(pointer) }

pub fn clear() { @down.clear() }
