// Dragging a tile, and dropping it.
import extra/sortable/dragging
import ../game
import ../layout { Spot }
import ./presses
import ./surface

pub data Held { pointer: Int, tile: Int, spot: Spot }

pub var held: Held? = none

// This knows a drag by its pointer's id. It drops a tile before the page hears the pointer lift, so
// the press is still down then.
pub live drag = dragging.drag<Int>(
  on.lift: hold(value),
  on.follow: if @held?.pointer is some(pointer) { hold(pointer) },
  on.drop: drop(),
  on.cancel: @held = none,
)

// Whether a tile is being dragged, and hasn't just been lifted by a slow or unsteady tap.
pub live is_under_way = @held?.pointer is some(pointer) and presses.gesture_of(pointer) == :drag

pub fn begin(event: PointerEvent) { @drag.begin(event.id, event.handle) }

fn hold(pointer: Int) {
  presses.follow(pointer, @drag.pointer, is_lifted: true)
  tile = presses.down.get(pointer)?.tile else return
  board = surface.box() else return
  @held = Held { pointer, tile, spot: surface.held_spot(@drag.pointer, board) }
}

fn drop() {
  was_dragged = @is_under_way
  Held { tile, spot, .. } = @held.take() else return
  if was_dragged {
    game.put_tile(tile, layout.slot_under(game.night.current, spot))
  }
}

pub fn stop() {
  @drag.stop()
  @held = none
}
