// The rope in the player's hand. They can pick two hooks in turn, or drag from one to the other.
import ./afternoon
import ./forecast { forecast }
import ./game
import ./passes { end_of, start_of }
import ./place { Place }
import ./tying { Attempt }
import ./valley { Hook, Line, Neighbor }

// How near to a hook the pointer has to be, in the picture's units, for the rope to jump to it.
const reach = 42.0

// How many pixels a finger may roll during a tap. On a phone, that can take it out of reach.
const tap_wobble = 12.0

var picked: Hook? = none
var aim: Hook? = none
pub var pointer: Place? = none

// A finger or a mouse that went down on a hook. It's the only one that counts until it comes up.
data Press { hook: Hook, pointer_id: Int, on_screen: Place }

var pressed: Press? = none
var has_dragged = false

// What's proved of `tying.attempt` is for hooks of the valley that's being played.
tested claim every held in [@picked, @aim, @pressed?.hook] {
  if held is some(hook) { game.valley.hooks().has(hook) }
}

// No line can be changed or tried out while an afternoon is being shown.
tested claim if @picked is not none { afternoon.minute is none }

// Why the last line was refused.
pub var complaint: Text? = none

// The household whose line was last tied or pointed at.
var last_watched: Neighbor? = none

pub live anchor = @picked.map(hook => tying.anchor_for(game.rigging, hook))

// What would happen if the rope were tied to the hook that it's aimed at.
pub live trial = if @aim is some(hook) { attempt_at(hook) } else { none }

// The page shows the trial as though it were tied already, so that it can be judged first.
pub live fates = if @trial is some(:allowed(_, rigging)) {
  forecast(rigging.lines)
} else {
  game.fates
}

// The line that's shown from the side.
pub live watched = line_to_watch()

fn line_to_watch() -> Line? {
  match @trial {
    some(:allowed(line, _)) | some(:refused(some(line), _)) => return line
    else => {}
  }

  lines = game.rigging.lines
  lines.first_where(line => line.owner() == @last_watched) else try lines.last()
}

pub fn watch(owner: Neighbor) { @last_watched = owner }

fn watch_line_near(at: Place) {
  for line in game.rigging.lines {
    if at.distance_to_segment(start_of(line), end_of(line)) < 16.0 { watch(line.owner()) }
  }
}

// It's none if there's no rope in hand, or if picking this hook would put the rope back.
pub fn attempt_at(hook: Hook) -> Attempt? {
  from = @anchor else return none
  if hook == from or hook == @picked { return none }
  tying.attempt(game.valley, game.rigging, from, hook)
}

pub fn let_go() {
  (@picked, @aim, @pointer, @pressed, @complaint) = (none, none, none, none, none)
}

// A click on a hook, or Enter or Space.
pub fn choose(hook: Hook, is_by_pointer: Bool) {
  // The browser ends a drag with a click on the hook where it began.
  if is_by_pointer and @has_dragged { return }
  if @picked is none { pick_up(hook) } else { tie_to(hook) }
}

fn pick_up(hook: Hook) {
  afternoon.leave()
  (@picked, @aim, @complaint) = (hook, none, none)
}

// After a refusal the rope stays in hand, for another try.
fn tie_to(hook: Hook) {
  match attempt_at(hook) {
    some(:refused(_, why)) => @complaint = why
    some(:allowed(line, rigging)) => {
      watch(line.owner())
      game.restring(rigging)
    }
    none => let_go()
  }
}

pub fn aim_at(hook: Hook) {
  if game.rigging.line_on(hook) is some(line) { watch(line.owner()) }
  if @picked is not none { (@aim, @pointer) = (hook, none) }
}

pub fn take_down_held_line() {
  if @anchor is some(hook) and game.rigging.line_on(hook) is some(line) {
    game.take_down(line.owner())
  }
}

fn on_screen(event: PointerEvent) -> Place { Place { x: event.client_x, y: event.client_y } }

fn is_stray(event: PointerEvent) -> Bool { @pressed is some(held) and held.pointer_id != event.id }

pub fn press(hook: Hook, event: PointerEvent) {
  if event.button != 0 or is_stray(event) { return }
  (@pressed, @has_dragged) =
    (Press { hook, pointer_id: event.id, on_screen: on_screen(event) }, false)
}

pub fn move_to(at: Place, event: PointerEvent) {
  if is_stray(event) { return }
  watch_line_near(at)
  if @pressed is some(held)
      and not @has_dragged
      and held.on_screen.distance_to(on_screen(event)) > tap_wobble
      and place.of_point(held.hook.at).distance_to(at) > reach {
    @has_dragged = true
    pick_up(held.hook)
  }

  if @picked is not none { (@pointer, @aim) = (at, hook_near(at)) }
}

fn hook_near(at: Place) -> Hook? {
  game.valley.hooks()
    .filter(hook => place.of_point(hook.at).distance_to(at) <= reach)
    .min_by(hook => place.of_point(hook.at).distance_to(at).ordered_bits())
}

// The pointer came up. Unless that ends a drag, the click that follows does the work.
pub fn release(event: PointerEvent) {
  if is_stray(event) { return }
  was_pressed = @pressed.take() is not none
  if not (was_pressed and @has_dragged) { return }
  if @aim is some(hook) { tie_to(hook) }
  (@picked, @aim, @pointer) = (none, none, none)
}

// A click on the map that missed every button still ties the rope, if it's aimed at a hook.
pub fn click_at(at: Place) {
  watch_line_near(at)
  if @picked is not none and hook_near(at) is some(hook) { tie_to(hook) } else { let_go() }
}

pub fn leave_map(event: PointerEvent) {
  if not is_stray(event) { look_away() }
}

// The pointer left the map, or the focus left a hook, so a trial mustn't go on showing.
pub fn look_away() { (@aim, @pointer) = (none, none) }
