// The map, in layers: the land, the lines above it, and a button for each hook.
import ./afternoon
import ./baskets
import ./game
import ./hand
import ./lines
import ./pegging
import ./pegs
import ./place { Place, picture_height, picture_width }
import ./scenery
import ./sunlight
import ./valley { Hook }
import ./words

pub view Board() {
  <div
    class="board"
    role="group"
    aria-label="Map of the valley"
    on.pointermove={hand.move_to(place_of(event), event)}
    on.pointerup={hand.release(event)}
    on.pointercancel={hand.let_go()}
    on.pointerleave={hand.leave_map(event)}
  >
    <scenery.Land homes={game.valley.homes}/>
    <sunlight.Dusk progress={afternoon.progress}/>
    <svg
      class="air"
      viewBox="0 0 {picture_width} {picture_height}"
      role="presentation"
      aria-hidden="true"
      on.click={hand.click_at(place_of(event))}
    >
      <sunlight.Shadows fates={hand.fates} progress={afternoon.progress}/>
      if afternoon.progress > 0.85 { <sunlight.Lamps homes={game.valley.homes}/> }
      <baskets.Baskets homes={game.valley.homes} fates={hand.fates}/>
      if game.hint is some(:hang(line) | :take_down(line)) {
        <path class="hinted" d={pegging.rope(line, [])}/>
      }
      <lines.Lines valley={game.valley} fates={hand.fates} minute={afternoon.minute else 0}/>
      <LooseRope/>
      if afternoon.minute is some(minute) {
        <sunlight.Remarks homes={game.valley.homes} fates={game.fates} minute={minute}/>
      }
    </svg>
    for hook in game.valley.hooks() key hook.at.height { <HookButton hook={hook}/> }
    if afternoon.is_over { <pegs.Verdict pegs={game.pegs}/> }
  </div>
}

fn place_of(event: PointerEvent) -> Place {
  Place { x: event.x, y: event.y } * (picture_width / max(event.width, 1.0))
}

// The rope in hand, until it's aimed at a hook that will take it.
view LooseRope() {
  anchor = hand.anchor else return

  match hand.trial {
    some(:allowed(_, _)) => {}
    some(:refused(some(line), _)) => <path class="loose refused" d={pegging.rope(line, [])}/>
    else => if hand.pointer is some(end) {
      <path class="loose" d="M {place.of_point(anchor.at).pair()} L {end.pair()}"/>
    }
  }
}

view HookButton(hook: Hook) {
  live at = place.of_point(hook.at)
  live holder = hand.fates.first_where(fate => fate.line.uses(hook))?.owner()
  live attempt = hand.attempt_at(hook)

  <button
    class="hook plain"
    class.tied={@holder is not none}
    class.open={@attempt is some(:allowed(_, _))}
    class.shut={@attempt is some(:refused(_, _))}
    style.left="{@at.x * 100.0 / picture_width}%"
    style.top="{@at.y * 100.0 / picture_height}%"
    style.--color={hook.owner.color}
    aria-label={words.hook(hook)}
    aria-description={@holder.map(owner => "Holds {owner.label}'s line")}
    aria-pressed={hand.anchor == hook}
    on.click={hand.choose(hook, event.click_count > 0)}
    on.focus={hand.aim_at(hook)}
    on.blur={hand.look_away()}
    on.pointerdown={hand.press(hook, event)}
    // This makes the button follow the pointer, even off the map. The moves bubble up to the board.
    on.pointermove={}
  >
    "{hook.at.height}"
  </button>
}
