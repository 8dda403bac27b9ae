// Taps and double taps. They're told from the pointer's own events, since the browser sends no
// click for a long press or for two fingers, and counts taps on neighboring tiles as a double
// click.
import browser
import extra/sortable/dragging { Point }
import ../game
import ../keys
import ../layout { Spot }
import ./drags
import ./presses

// The longest pause in a double tap, in milliseconds.
const double_tap_time = 500.0

// How much of the window a tap on a button is taken to cover, in pixels.
const fingertip = 44.0

// What a double tap's second half is measured from. `place` is in the window's pixels, and `time`
// is when the pointer was lifted.
data LastTap { place: Spot, time: F64, is_on_tile: Bool }

var last: LastTap? = none

// Makes the tile's move, if this pointer's press was a tap.
pub fn release(event: PointerEvent) {
  press = presses.down.get(event.id) else return
  if press.gesture is not :tap or drags.is_under_way { return }

  // The second half of a double tap would take a tile straight out, or one of the room above.
  if repeats_last(press.at, press.time) { return }
  game.press_tile(press.tile)
  @last = LastTap { place: press.place, time: event.time_stamp, is_on_tile: true }
  keys.focus_home()
}

pub fn note_button(at: Point, time: F64) {
  @last = LastTap { place: Spot { x: at.x, y: at.y, size: fingertip }, time, is_on_tile: false }
}

// A key between two taps makes them two.
task watch_keys { document.on_keydown(_ => @last = none, capture: true) }

// Whether this is soon after the last tap, and in its place.
fn repeats_last(at: Point, time: F64) -> Bool {
  @last is some(last) and last.place.covers(at.x, at.y) and time - last.time < double_tap_time
}

// Whether the pointer that's being lifted has tapped a tile, or where one was just tapped.
pub fn is_for_tile(event: PointerEvent) -> Bool {
  presses.gesture_of(event.id) == :tap
    or (@last?.is_on_tile == true and repeats_last(presses.point_of(event), event.time_stamp))
}
