// Passes the pointer's events on to the parts in hand/, which make taps and drags of them.
import ./game
import ./hand/clicks
import ./hand/drags
import ./hand/presses
import ./hand/taps

// Whether the board has to stop a moving finger from scrolling the page, since scrolling cancels a
// press. A drag needs that, and so does a tap, as a phone starts to scroll after a slip that's
// smaller than a tap allows.
pub live holds_page_still = drags.drag.is_lifted or presses.has_tap

pub fn press(touched: Int, event: PointerEvent) {
  if event.button == 0 and presses.begin(touched, event) { drags.begin(event) }
}

pub fn follow(event: PointerEvent) { presses.follow(event.id, presses.point_of(event)) }

pub fn release(event: PointerEvent) {
  follow(event)
  clicks.note_release(event)
  taps.release(event)
  forget(event)
}

pub fn forget(event: PointerEvent) { presses.end(event.id) }

// A click that has no count came from the keyboard. Any other has been heard already, as a press.
pub fn click(tile: Int, event: PointerEvent) {
  if event.click_count == 0 { game.press_tile(tile) }
}

// Puts back the tile that's pressed or held, so that letting go of it does nothing.
pub fn call_off() {
  drags.stop()
  presses.clear()
}

// A tile is known by its id, which means another tile in another room. So a press ends with its
// room.
task let_go {
  restart on game.night.plan.number, game.night.depth()

  call_off()
}
