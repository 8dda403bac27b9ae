// Swallows the browser's own click after a tap on a tile. That comes once the tap has made its
// move, and so would land on whatever has taken the tile's place.
import browser
import extra/sortable/dragging { Point }
import ./taps

// Whether a click that comes now belongs to a tap on a tile.
var is_spent = false

// This has to hear of a release before the tap makes its move.
pub fn note_release(event: PointerEvent) { @is_spent = taps.is_for_tile(event) }

// These listeners hear each event first, even in a dialog.
task listen {
  document.on_pointerdown(event => hear_press(event), capture: true)
  document.on_mousedown(event => if @is_spent { event.prevent_default() }, capture: true)
  document.on_click(event => hear_click(event), capture: true)
}

// On a busy page, a tap's click can come after the next tile has been pressed.
fn hear_press(event: MouseEvent) {
  if not is_within(event, ".tile") { @is_spent = false }
}

fn hear_click(event: MouseEvent) {
  if event.detail == 0 { return }
  if @is_spent { return event.stop_propagation() }

  // A button that closes a dialog or the morning may leave a tile under a double tap's second half.
  if is_within(event, "dialog, .morning button") {
    taps.note_button(Point { x: event.client_x, y: event.client_y }, window.performance.now())
  }
}

fn is_within(event: MouseEvent, selector: Str) -> Bool {
  event.target?.as<Element>()?.closest(selector) is not none
}
