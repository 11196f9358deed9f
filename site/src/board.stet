// The map, in layers: the land, the lines above it, and a button for each hook.
import ./game
import ./lines
import ./place { picture_height, picture_width }
import ./scenery
import ./valley { Hook }

pub view Board() {
  <div class="board">
    <scenery.Land homes={game.valley.homes}/>
    <svg class="air" viewBox="0 0 {picture_width} {picture_height}" aria-hidden="true">
      <lines.Lines fates={game.fates}/>
    </svg>
    for hook in game.valley.hooks() key hook.at.height { <HookButton hook={hook}/> }
  </div>
}

view HookButton(hook: Hook) {
  live at = place.of_point(hook.at)
  live line = game.rigging.line_on(hook)

  <button
    class="hook plain"
    class.tied={@line is not none}
    style.left="{@at.x * 100.0 / picture_width}%"
    style.top="{@at.y * 100.0 / picture_height}%"
    style.--color={(@line?.owner() else hook.owner).color}
    aria-label="{hook.owner.label}'s hook at {hook.at.height} m"
  >
    "{hook.at.height}"
  </button>
}
