// Playing by the keyboard.
import widgets/shortcuts
import ./game
import ./hand
import ./hand/drags
import ./letters { Letter }

// The id of the element that has the focus while someone is typing.
pub const home = "game"

pub fn press(event: KeyEvent) {
  is_undo = shortcuts.keys_of(event) == "mod+z"
  if game.night.is_awake() or ((event.ctrl or event.meta or event.alt) and not is_undo) { return }

  // A key that's held down would run on into the next room.
  if event.repeat and event.key is not "Backspace" | "ArrowLeft" | "ArrowRight" { return }
  match event.key {
    _ if is_undo => game.undo()
    "Enter" if event.target_is_self => game.dream(game.chosen)
    "Escape" if drags.drag.is_pressed => hand.call_off()
    "Escape" => game.abandon()
    "Backspace" => game.erase()
    "ArrowLeft" => game.choose_previous()
    "ArrowRight" => game.choose_next()
    else => game.type_letter(letter_of(event.key) else return)
  }

  event.prevent_default()
  focus_home()
}

// Without this, Enter would press whichever button was last clicked. The morning's panel places the
// focus itself.
pub fn focus_home() {
  if not game.night.is_awake() { Window.focus(home) }
}

fn letter_of(key: Str) -> Letter? {
  if key.size == 1 { Letter.of(key.lower_ascii()[0]) } else { none }
}
