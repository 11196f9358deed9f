// The map, in layers: the land, the lines above it, and a button for each hook and trinket.
import ./afternoon
import ./baskets
import ./game
import ./gestures
import ./hand { Hold, Item }
import ./lines
import ./pegging
import ./pegs
import ./place { Place, picture_height, picture_width }
import ./scenery
import ./stall
import ./sunlight
import ./trinkets { Tied }
import ./valley { Hook }
import ./words

pub view Board() {
  <div
    class="playground"
    on.pointermove={gestures.move_to(place_of(event), event)}
    on.pointerup={gestures.release(event)}
    on.pointercancel={gestures.interrupt(event)}
    on.pointerleave={gestures.leave_map(event)}
  >
    <ValleyMap/>
    if not game.valley.offers.is_empty() { <stall.Stall/> }
  </div>
}

view ValleyMap() {
  <div class="board" role="group" aria-label="Map of the valley">
    <scenery.Land homes={game.valley.homes}/>
    <sunlight.Dusk progress={afternoon.progress}/>
    <svg
      class="air"
      viewBox="0 0 {picture_width} {picture_height}"
      style.--phone-scale={place.phone_scale}
      role="presentation"
      aria-hidden="true"
      on.click={gestures.click_at(place_of(event), event)}
    >
      <sunlight.Shadows fates={hand.fates} progress={afternoon.progress}/>
      if afternoon.progress > 0.85 { <sunlight.Lamps homes={game.valley.homes}/> }
      <baskets.Baskets homes={game.valley.homes} fates={hand.fates}/>
      if hand.carried is not none { <WillingLines/> }
      for line in game.hint?.lines_in(game.rigging) else [] key line.owner() {
        <path class="hinted" d={pegging.rope(line, [])}/>
      }
      <lines.Lines valley={game.valley} fates={hand.fates} minute={afternoon.minute else 0}/>
      <LooseRope/>
      <LooseTrinket/>
      if afternoon.minute is some(minute) {
        <sunlight.Remarks homes={game.valley.homes} fates={game.fates} minute={minute}/>
      }
    </svg>
    for it in game.tied key it.line.owner() { <TrinketButton tied={it}/> }
    for hook in game.valley.hooks() key hook.at.height { <HookButton hook={hook}/> }
    if afternoon.is_over { <pegs.Verdict pegs={game.pegs}/> }
  </div>
}

fn place_of(event: PointerEvent) -> Place {
  Place { x: event.x, y: event.y } * (picture_width / max(event.width, 1.0))
}

// The rope in hand, until it's aimed at a hook that will take it.
view LooseRope() {
  anchor = hand.anchor else return

  match hand.trial {
    some(:allowed(_, _)) => {}
    some(:refused(some(line), _)) => <path class="loose refused" d={pegging.rope(line, [])}/>
    else => if hand.pointer is some(end) {
      <path class="loose" d="M {place.of_point(anchor.at).pair()} L {end.pair()}"/>
    }
  }
}

// The lines that would take the trinket in hand.
view WillingLines() {
  for line in game.rigging.lines key line.owner() {
    if hand.attempt_at(:line(line.owner())) is some(:allowed(_, _)) {
      <path class="willing" data-owner={line.owner().name} d={pegging.rope(line, [])}/>
    }
  }
}

// The trinket in hand, until it's aimed at a line that will take it.
view LooseTrinket() {
  hold = hand.carried else return

  if hand.trial is some(:allowed(_, _)) { return }
  if hand.trial is some(:refused(some(line), _)) {
    <path class="loose refused" d={pegging.rope(line, [])}/>
  }
  if hand.pointer is some(at) {
    <g class="in-hand"><trinkets.OnMap trinket={hold.trinket} at={at}/></g>
  }
}

// This lies over the trinket's picture. It stays put while a move is being tried.
view TrinketButton(tied: Tied) {
  live item = Item.trinket(Hold { trinket: tied.trinket, from: tied.line.owner() })

  <button
    id="grip-{tied.line.owner().name}"
    class="grip plain"
    style.left="{tied.at.x * 100.0 / picture_width}%"
    style.top="{tied.at.y * 100.0 / picture_height}%"
    aria-label="The {tied.trinket.name} on {tied.line.owner().label}'s line"
    aria-pressed={hand.held == @item}
    on.click={gestures.click_on(@item, event.click_count > 0)}
    on.focus={hand.look_at(@item)}
    on.blur={hand.look_away()}
    on.pointerdown={gestures.press(@item, event)}
    on.pointermove={}
  ></button>
}

view HookButton(hook: Hook) {
  live at = place.of_point(hook.at)
  live holder = hand.fates.first_where(fate => fate.line.uses(hook))?.owner()
  live attempt = hand.attempt_at(hand.target_of(:rope(hook)))

  <button
    id="hook-{hook.at.height}"
    class="hook plain"
    class.tied={@holder is not none}
    class.open={@attempt is some(:allowed(_, _))}
    class.shut={@attempt is some(:refused(_, _))}
    style.left="{@at.x * 100.0 / picture_width}%"
    style.top="{@at.y * 100.0 / picture_height}%"
    style.--color={hook.owner.color}
    aria-label={words.hook(hook)}
    aria-description={@holder.map(owner => "Holds {owner.label}'s line")}
    aria-pressed={hand.anchor == hook}
    on.click={gestures.click_on(:rope(hook), event.click_count > 0)}
    on.focus={hand.look_at(:rope(hook))}
    on.blur={hand.look_away()}
    on.pointerdown={gestures.press(:rope(hook), event)}
    // This makes the button follow the pointer, even off the map. The moves bubble up to the board.
    on.pointermove={}
  >
    "{hook.at.height}"
  </button>
}
