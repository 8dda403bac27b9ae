// Clicking and dragging tiles.
import page
import extra/sortable/dragging { Point }
import ./game
import ./layout { Spot }

// The id of the element that the board's spots are measured in.
pub const surface = "surface"

pub data Held { tile: Int, spot: Spot }

pub var held: Held? = none

// A slow or unsteady tap lifts its tile too. It isn't a drag until it has gone this many pixels.
const tap_reach = 10.0

var pressed_at = Point { x: 0.0, y: 0.0 }

// A lifted tile stays under the pointer, so letting go of it also clicks it. That counts as a tap
// unless this is set.
var was_dragged = false

pub live drag = dragging.drag<Int>(
  on.lift: hold(value),
  on.follow: if @held?.tile is some(tile) { hold(tile) },
  on.drop: drop(),
  on.cancel: @held = none,
)

pub fn press(tile: Int, event: PointerEvent) {
  if not @drag.begin(tile, event.handle) { return }
  @pressed_at = Point { x: event.client_x, y: event.client_y }
  @was_dragged = false
}

pub fn click(tile: Int, event: PointerEvent) {
  is_by_pointer = event.click_count > 0
  if is_by_pointer and @was_dragged { return }

  // The second half of a double click would take a tile straight out, or one of the room above.
  if event.click_count > 1 and game.tonight.current.slot_of(tile) is not none { return }
  game.press_tile(tile)
}

fn hold(tile: Int) {
  distance = (@drag.pointer.x - @pressed_at.x).hypot(@drag.pointer.y - @pressed_at.y)
  if distance > tap_reach { @was_dragged = true }
  box = page.rect("#{surface}") else return
  scale = 100.0 / box.width
  spot = Spot {
    x: (@drag.pointer.x - box.x) * scale,
    y: (@drag.pointer.y - box.y) * scale,
    size: layout.held_size,
  }

  @held = Held { tile, spot }
}

fn drop() {
  Held { tile, spot } = @held.take() else return
  if @was_dragged {
    game.put_tile(tile, layout.slot_under(game.tonight.current, spot))
  }
}

// Puts back the tile that's pressed or held, so that letting go of it does nothing.
pub fn call_off() {
  @drag.stop()
  @held = none
  @was_dragged = true
}

// A tile is known by its id, which means another tile in another room. So a drag ends with its
// room.
task let_go {
  restart on game.tonight.plan.number, game.tonight.depth()

  if @drag.is_pressed { call_off() }
}
