// Tapping and dragging tiles. A tap is told from the pointer's own events, since the browser sends
// no click for a long press or for two fingers, and counts taps on neighboring tiles as a double
// click.
import browser
import page
import extra/sortable/dragging { Point }
import ./game
import ./keys
import ./layout { Spot }

// The id of the element that the board's spots are measured in.
pub const surface = "surface"

pub data Held { tile: Int, spot: Spot }

pub var held: Held? = none

// A slow or unsteady tap lifts its tile too. It isn't a drag until it has gone this many pixels.
const tap_reach = 10.0

// The longest pause in a double tap, in milliseconds.
const double_tap_time = 500.0

// How much of the window a tap on a button is taken to cover, in pixels.
const fingertip = 44.0

// A square in the window, given by its middle and its side.
data Square { middle: Point, size: F64 }

// `place` is where the tile lay.
data Press { tile: Int, at: Point, time: F64, place: Square }

// The presses that can still be taps, by their pointers' ids.
var presses = Map<Int, Press>()

// What a double tap's second half is measured from. `time` is when the pointer was lifted.
data LastTap { place: Square, time: F64, is_on_tile: Bool }

var last_tap: LastTap? = none

// Whether a click that comes now belongs to a tap on a tile.
var is_click_spent = false

// Where the drag began, and whether it has gone beyond a tap's reach.
var pressed_at = Point { x: 0.0, y: 0.0 }
var was_dragged = false

pub live drag = dragging.drag<Int>(
  on.lift: hold(value),
  on.follow: if @held?.tile is some(tile) { hold(tile) },
  on.drop: drop(),
  on.cancel: @held = none,
)

// Whether a finger that moves now mustn't scroll the page. A phone would begin to within a tap's
// reach.
pub live holds_page_still = @drag.is_lifted or not @presses.is_empty()

pub fn press(touched: Int, event: PointerEvent) {
  if event.button != 0 { return }
  box = page.rect("#{surface}") else return
  at = point_of(event)

  // A tile that's still sliding mustn't take a press from one that it's passing over.
  (tile, place) = match layout.tile_under(game.night.current, spot_at(at, box)) {
    some((id, spot)) => (id, square_of(spot, box))
    none => (touched, Square { middle: at, size: 2.0 * tap_reach })
  }

  @presses[event.id] = Press { tile, at, time: event.time_stamp, place }
  if not @drag.begin(tile, event.handle) { return }
  @pressed_at = at
  @was_dragged = false
}

pub fn follow(event: PointerEvent) {
  start = @presses.get(event.id)?.at else return
  if is_beyond_reach(start, point_of(event)) { forget(event) }
}

pub fn forget(event: PointerEvent) { _ = @presses.swap_remove(event.id) }

pub fn release(event: PointerEvent) {
  follow(event)
  @is_click_spent = @presses.has(event.id)
    or (@last_tap?.is_on_tile == true and is_after_tap(point_of(event), event.time_stamp))
  Press { tile, at, time, place } = @presses.swap_remove(event.id) else return
  if @held is not none and @was_dragged { return }

  // The second half of a double tap would take a tile straight out, or one of the room above.
  if is_after_tap(at, time) { return }
  game.press_tile(tile)
  @last_tap = LastTap { place, time: event.time_stamp, is_on_tile: true }
  keys.focus_home()
}

// A click that has no count came from the keyboard. Any other has been heard already, as a press.
pub fn click(tile: Int, event: PointerEvent) {
  if event.click_count == 0 { game.press_tile(tile) }
}

// Whether this is soon after the last tap, and in its place.
fn is_after_tap(at: Point, time: F64) -> Bool {
  tap = @last_tap else return false
  distance = max((at.x - tap.place.middle.x).abs(), (at.y - tap.place.middle.y).abs())
  distance <= tap.place.size / 2.0 and time - tap.time < double_tap_time
}

// The browser's own click comes after a tap has made its move, and so would land on whatever has
// taken the tile's place. These listeners hear it first, even in a dialog.
task watch_clicks {
  document.on_keydown(_ => @last_tap = none, capture: true)
  document.on_pointerdown(event => hear_press(event), capture: true)
  document.on_mousedown(event => if @is_click_spent { event.prevent_default() }, capture: true)
  document.on_click(event => hear_click(event), capture: true)
}

// On a busy page, a tap's click can come after the next tile has been pressed.
fn hear_press(event: MouseEvent) {
  if not is_within(event, ".tile") { @is_click_spent = false }
}

fn hear_click(event: MouseEvent) {
  if event.detail == 0 { return }
  if @is_click_spent { return event.stop_propagation() }

  // A button that closes a dialog or the morning may leave a tile under a double tap's second half.
  if is_within(event, "dialog, .morning button") {
    place = Square { middle: Point { x: event.client_x, y: event.client_y }, size: fingertip }
    @last_tap = LastTap { place, time: window.performance.now(), is_on_tile: false }
  }
}

fn is_within(event: MouseEvent, selector: Str) -> Bool {
  event.target?.as<Element>()?.closest(selector) is not none
}

fn point_of(event: PointerEvent) -> Point { Point { x: event.client_x, y: event.client_y } }

fn is_beyond_reach(from: Point, to: Point) -> Bool {
  (to.x - from.x).hypot(to.y - from.y) > tap_reach
}

// Where a tile that's held at this point of the window is, on a board that has this box.
fn spot_at(point: Point, box: page.Rect) -> Spot {
  scale = 100.0 / box.width
  Spot { x: (point.x - box.x) * scale, y: (point.y - box.y) * scale, size: layout.held_size }
}

fn square_of(spot: Spot, box: page.Rect) -> Square {
  scale = box.width / 100.0
  Square {
    middle: Point { x: box.x + spot.x * scale, y: box.y + spot.y * scale },
    size: spot.size * scale,
  }
}

fn hold(tile: Int) {
  if is_beyond_reach(@pressed_at, @drag.pointer) { @was_dragged = true }
  box = page.rect("#{surface}") else return
  @held = Held { tile, spot: spot_at(@drag.pointer, box) }
}

fn drop() {
  Held { tile, spot } = @held.take() else return
  if @was_dragged {
    game.put_tile(tile, layout.slot_under(game.night.current, spot))
  }
}

// Puts back the tile that's pressed or held, so that letting go of it does nothing.
pub fn call_off() {
  @drag.stop()
  @held = none
  @presses.clear()
}

// A tile is known by its id, which means another tile in another room. So a press ends with its
// room.
task let_go {
  restart on game.night.plan.number, game.night.depth()

  call_off()
}
