// A room's word, sewn across its quilt, so that the sleeper really does lie inside it.
import ../letters
import ../room { Room }

const patch_pitch = 90
const quilt_middle = 522

// `gap` is the one that's being dreamed of, if any is.
pub view Patches(room: Room, gap: Int?) {
  <g class="patches">
    for slot, content in room.slots key slot {
      x = quilt_middle + (2 * slot - room.size() + 1) * patch_pitch / 2
      <g class="patch" transform="translate({x} 692)">
        if content is some(tile) {
          <g class="sewn" class.borrowed={tile.origin is :borrowed(_)} key={tile.id}>
            <rect x="-40" y="-44" width="80" height="88" rx="13"/>
            <text y="22">{letters.capital(tile.letter)}</text>
          </g>
        } else {
          <rect
            class="hole"
            class.dreamed={gap == slot}
            x="-38"
            y="-42"
            width="76"
            height="84"
            rx="13"
          />
          if gap == slot { <text class="question" y="22">"?"</text> }
        }
      </g>
    }
  </g>
}
