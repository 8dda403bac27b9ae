// The picture: a bedroom, with the next one in its sleeper's dream, and so on down.
import ../game
import ../letters
import ../night { Night }
import ../room { Room }
import ./decor { Decor, Motes }
import ./furniture { ArchedWindow, Bed, Cat, Nightstand, Paints, Sleeper, Snores, Walls }
import ./outside { Outside }
import ./quilt { Patches }
import ./themes

// `gap` is the one that the room's sleeper is dreaming of.
data Level { room: Room, gap: Int? = none, is_closing: Bool = false }

fn levels_of(night: Night, closing: Room?) -> List<Level> {
  var levels = night.above.map(waiting => Level { room: waiting.room, gap: waiting.gap })
  levels.push(Level { room: night.current })
  if closing is some(room) { levels.push(Level { room, is_closing: true }) }
  levels
}

fn describe(night: Night) -> Text {
  if night.is_awake() { return "A bedroom in the morning, with the sleeper awake" }
  "A sleeper in a bedroom" + ", dreaming of a sleeper in a smaller one".repeat(night.depth())
}

pub view Nest() {
  live levels = levels_of(game.night, game.closing)

  <svg class="nest" viewBox="0 0 1000 800" role="img" aria-label={describe(game.night)}>
    <Paints/>
    <Bedroom levels={@levels} depth={0}/>
  </svg>
}

view Bedroom(levels: [Level], depth: Int) {
  level = levels.get(depth) else return
  theme = themes.of_room(level.room)
  is_awake = theme is :morning

  <g class="room theme-{theme.name}" data-depth={depth} clip-path="url(#room-edge)">
    <Walls/>
    <ArchedWindow><Outside theme={theme} night={game.night.plan.number}/></ArchedWindow>
    <Decor theme={theme}/>
    <Motes theme={theme}/>
    <rect class="hush" class.dreaming={level.gap is not none} width="1000" height="800"/>
    if levels.get(depth + 1) is some(inner) {
      <Bubble key={letters.capitals(inner.room.riddle.answer)} is_closing={inner.is_closing}>
        <Bedroom levels={levels} depth={depth + 1}/>
      </Bubble>
    } else if not is_awake {
      <Snores/>
    }
    <Nightstand/>
    <Bed><Sleeper is_awake={is_awake}/></Bed>
    <Cat/>
    <Patches room={level.room} gap={level.gap}/>
  </g>
}

// A thought bubble, which draws its children small enough to fit over the bed.
view Bubble(is_closing: Bool, children: view()) {
  <g class="bubble" class.closing={is_closing}>
    <circle class="puff" cx="196" cy="508" r="9"/>
    <circle class="puff" cx="210" cy="472" r="14"/>
    <circle class="puff" cx="236" cy="428" r="20"/>
    <g class="adrift">
      <g transform="translate(292 32) scale(.675)">
        <rect class="cloud far" width="1000" height="800" rx="70" pathLength="600"/>
        <rect class="cloud" width="1000" height="800" rx="70" pathLength="600"/>
        children()
      </g>
    </g>
  </g>
}
