// The row below the map that has whatever is free to tie on, and takes back what's tied.
import ./game
import ./gestures
import ./hand { Hold, Item }
import ./trinkets
import ./valley { Trinket }

pub view Stall() {
  live free = Trinket.all.filter(kind => game.rigging.free(kind) > 0)

  <div class="stall panel" role="group" aria-label="Free to tie on">
    <span class="stall-label">
      if @free.is_empty() { "Nothing left to tie on" } else { "Free to tie on:" }
    </span>
    for kind in @free {
      <FreeButton kind={kind} count={game.rigging.free(kind)}/>
    }
    if hand.carried is some(hold) and hold.from is not none { <TakeOffButton kind={hold.trinket}/> }
  </div>
}

table title(kind: Trinket) -> Str {
  :balloon => "Balloon"
  :stone   => "Stone"
}

view FreeButton(kind: Trinket, count: Int) {
  live item = Item.trinket(Hold { trinket: kind })

  fn choose(is_by_pointer: Bool) {
    gestures.click_on(@item, is_by_pointer)

    // The hooks come before the stall, so Tab would lead away from them.
    first =
      game.valley.hooks().first_where(hook => game.rigging.line_on(hook) is not none) else return
    if hand.carried is not none and not is_by_pointer { Window.focus("hook-{first.at.height}") }
  }

  <button
    id="free-{kind.name}"
    class="free"
    aria-pressed={hand.held == @item}
    on.click={choose(event.click_count > 0)}
    on.pointerdown={gestures.press(@item, event)}
    // This makes the button follow the pointer. The moves bubble up to the board.
    on.pointermove={}
  >
    <trinkets.Badge trinket={kind}/>
    if count == 1 { {title(kind)} } else { "{count} {kind.name}s" }
  </button>
}

view TakeOffButton(kind: Trinket) {
  <button
    class="take-off"
    class.aimed={hand.aim == :stall}
    on.click={
      hand.tie_to(:stall)
      if hand.carried is none { Window.focus("free-{kind.name}") }
    }
    on.focus={hand.aim_at(:stall)}
    on.blur={hand.look_away()}
    on.pointermove={
      if gestures.can_aim(event) { hand.aim_at(:stall) }
      event.stop_propagation()
    }
  >
    "Take it off"
  </button>
}
