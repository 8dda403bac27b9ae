// Where a room seems to be. Each theme's colors are in style.css.
import ../room { Room }

pub table Theme | place: Str {
  home          | "The bedroom"
  morning       | "Morning"
  sea           | "Under the sea"
  snow          | "In the snow"
  forest        | "In the forest"
  desert        | "In the desert"
  clouds        | "Above the clouds"
  space         | "Among the stars"
}

// Each depth has its own two themes, so a room never looks like one that it's in. The answer picks
// between them, so a dream looks the same whenever it's opened.
pub fn of_room(room: Room) -> Theme {
  is_even = room.riddle.answer.sum(letter => Int(letter)) % 2 == 0
  match room.size() {
    5 => if is_even { :sea } else { :snow }
    4 => if is_even { :desert } else { :forest }
    3 => if is_even { :space } else { :clouds }
    else => if room.is_answered() { :morning } else { :home }
  }
}
