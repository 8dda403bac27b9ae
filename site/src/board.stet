// The current room's word and rack. Each tile is one element wherever it is, so that it can slide.
import ./game
import ./hand
import ./hand/drags
import ./hand/surface
import ./layout { Spot }
import ./letters
import ./room { Origin, Tile }

pub view Board() {
  live room = game.night.current

  <div
    class="board"
    class.spelled={game.night.can_carry()}
    class.wrong={@room.is_full() and not @room.is_spelled()}
    role="group"
    aria-label="Word and rack"
  >
    <div
      id={surface.id}
      class="surface"
      on.touchmove={if hand.holds_page_still { event.prevent_default() }}
      style.height="{layout.height(@room)}cqw"
    >
      for id in 0..layout.well_count(@room) {
        spot = layout.well_spot(@room, id)
        <div class="well" style.--x={spot.x} style.--y={spot.y} style.--size={spot.size}></div>
      }
      for slot in 0..@room.size() {
        if @room.is_gap(slot) { <Gap slot={slot} spot={layout.slot_spot(@room, slot)}/> }
      }
      for tile in @room.tiles() key tile.id {
        held_at = if drags.held?.tile == tile.id { drags.held?.spot } else { none }
        <TileButton
          tile={tile}
          slot={@room.slot_of(tile.id)}
          spot={held_at else layout.tile_spot(@room, tile)}
        />
      }
    </div>
  </div>
}

view Gap(slot: Int, spot: Spot) {
  whisper = game.night.current.whisper_at(slot).map(letters.capital)

  <button
    class="gap plain"
    style.--x={spot.x}
    style.--y={spot.y}
    style.--size={spot.size}
    aria-label={
      if whisper is some(letter) { "Gap {slot + 1}, for {letter}" } else { "Gap {slot + 1}" }
    }
    aria-pressed={game.chosen == slot}
    on.click={game.choose(slot)}
    // Enter would now dream this gap, so the advice mustn't go on offering another.
    on.focus={if slot != game.chosen { game.forget_refusal() }}
    on.keydown.enter.prevent={game.dream(slot)}
  >
    {whisper else ""}
  </button>
}

view TileButton(tile: Tile, slot: Int?, spot: Spot) {
  letter = letters.capital(tile.letter)

  <button
    class="tile plain"
    class.laid={slot is not none}
    class.held={drags.held?.tile == tile.id}
    class.arriving={game.just_carried == tile.id}
    class.strange={tile.origin is :strange}
    class.borrowed={tile.origin is :borrowed(_)}
    style.--x={spot.x}
    style.--y={spot.y}
    style.--size={spot.size}
    data-slot={slot}
    aria-label={tile_label(letter, slot, game.night.can_carry())}
    on.pointerdown={hand.press(tile.id, event)}
    on.click={hand.click(tile.id, event)}
  >
    <span>{letter}</span>
  </button>
}

fn tile_label(letter: Str, slot: Int?, can_carry: Bool) -> Text {
  position = slot else return "Lay {letter}"
  if can_carry { "Carry {letter} back" } else { "Take {letter} from place {position + 1}" }
}
