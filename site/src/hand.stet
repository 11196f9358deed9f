// What's in the player's hand. They can pick two hooks in turn, or drag from one to the other, and
// take a balloon or a stone to a line in the same ways.
import page
import ./afternoon
import ./forecast { forecast }
import ./game
import ./passes { end_of, start_of }
import ./place { Place }
import ./rigging { Shift }
import ./trinkets
import ./tying { Attempt, Reason }
import ./valley { Hook, Line, Neighbor, Trinket }

// How near the pointer has to be, in the picture's units, for a rope to jump to a hook, or a
// trinket to a rope.
const reach = 42.0

// How many pixels a finger may roll during a tap. On a phone, that can take it out of reach.
const tap_wobble = 12.0

// How long after a finger lifts its click may still come. A phone may wait for a second tap first.
const click_delay = 500ms

var picked: Hook? = none
var aim: Hook? = none
pub var pointer: Place? = none

// A trinket, and the household whose line it's on. That's none if it's free.
pub data Hold { trinket: Trinket, from: Neighbor? = none }

pub var carried: Hold? = none
pub var aimed_shift: Shift? = none

pub type Handle = hook(Hook) | trinket(Hold)

// A finger or a mouse that went down on a handle. It's the only one that counts until it comes up.
data Press { handle: Handle, pointer_id: Int, on_screen: Place }

var pressed: Press? = none
var has_dragged = false

// What's proved of `tying.attempt` is for hooks of the valley that's being played.
tested claim every held in [@picked, @aim, @preview.aim] {
  if held is some(hook) { game.valley.hooks().has(hook) }
}

tested claim if @pressed?.handle is some(:hook(hook)) { game.valley.hooks().has(hook) }

// No line can be changed or tried out while an afternoon is being shown.
tested claim if @picked is not none or @carried is not none { afternoon.minute is none }

// A hand holds one thing, and a trinket is only aimed while it's in hand.
tested claim @picked is none or @carried is none

tested claim if @aimed_shift is some(shift) {
  @carried == Hold { trinket: shift.trinket, from: shift.from }
}

// Why the last step was refused.
pub var complaint: Reason? = none

// The household whose line was last tied or pointed at.
var last_watched: Neighbor? = none

data Preview { aim: Hook?, aimed_shift: Shift?, last_watched: Neighbor? }

// A new preview can move the buttons, and a click goes to whichever is there when the press ends.
// So the page goes on showing the preview that it had when the press began.
var preview_at_press: Preview? = none

live preview = @preview_at_press
  else Preview { aim: @aim, aimed_shift: @aimed_shift, last_watched: @last_watched }

pub live is_page_still = @preview_at_press is not none

// A finger or a mouse went down anywhere on the page.
pub action keep_page_still(event: PointerEvent) {
  restart if running

  if event.button == 0 and not is_stray(event) { @preview_at_press = @preview }

  // This is for a press that leads to no click.
  await Window.wait_for(["pointerup", "contextmenu", "blur"])
  await sleep(click_delay)
  let_page_move()
}

task end_stillness {
  loop {
    await Window.wait_for(["click", "pointercancel"])
    let_page_move()
  }
}

fn let_page_move() { @preview_at_press = none }

pub live anchor = @picked.map(hook => tying.anchor_for(game.rigging, hook))

// What would happen if what's in hand were tied where it's aimed.
pub live trial = if @preview.aimed_shift is some(shift) {
  some(tying.attempt_shift(game.rigging, shift))
} else if @preview.aim is some(hook) {
  attempt_at(hook)
} else {
  none
}

// The page shows the trial as though it were tied already, so that it can be judged first.
pub live fates = if @trial is some(:allowed(_, rigging)) {
  forecast(rigging.lines)
} else {
  game.fates
}

// The line that's shown from the side, and those that may cross it. A shift can bend two at once.
pub live watched = line_to_watch()

pub live lines_in_view = if @preview.aimed_shift is some(shift) {
  shift.outcome(game.rigging.lines)
} else {
  game.rigging.lines
}

fn line_to_watch() -> Line? {
  match @trial {
    some(:allowed(line, _)) | some(:refused(some(line), _)) => return line
    else => {}
  }

  lines = game.rigging.lines
  lines.first_where(line => line.owner() == @preview.last_watched) else try lines.last()
}

pub fn watch(owner: Neighbor) { @last_watched = owner }

fn watch_line_near(at: Place) {
  for line in game.rigging.lines {
    if distance_to(line, at) < 16.0 { watch(line.owner()) }
  }
}

// It's none if there's nothing in hand, or if picking this hook would only put that back. For a
// trinket, a hook stands for the line that it holds.
pub fn attempt_at(hook: Hook) -> Attempt? {
  if @carried is not none {
    return tying.attempt_shift(game.rigging, try shift_to(try game.rigging.line_on(hook)?.owner()))
  }

  from = @anchor else return none
  if hook == from or hook == @picked { return none }
  tying.attempt(game.valley, game.rigging, from, hook)
}

// The step that takes the trinket in hand to this household's line, or to the stall for none.
// There's no step if it's there already.
fn shift_to(to: Neighbor?) -> Shift? {
  Hold { trinket, from } = try @carried
  if to == from { none } else { Shift { trinket, from, to } }
}

pub fn let_go() {
  empty_hand()
  (@pressed, @complaint) = (none, none)
}

fn empty_hand() {
  (@picked, @carried) = (none, none)
  look_away()
  let_page_move()
}

// A click on a hook, or Enter or Space.
pub fn choose(hook: Hook, is_by_pointer: Bool) {
  // The browser ends a drag with a click on the hook where it began.
  if is_by_pointer and @has_dragged { return }
  if @carried is not none and game.rigging.line_on(hook) is some(line) {
    return put_on(line.owner())
  }

  if @picked is none { pick_up(hook) } else { tie_to(hook) }
}

// The same, on a trinket. One that's tied stands for its line, if there's a trinket in hand.
pub fn choose_trinket(hold: Hold, is_by_pointer: Bool) {
  if is_by_pointer and @has_dragged { return }
  if @carried == hold { return let_go() }
  if @carried is not none and hold.from is some(owner) {
    put_on(owner)
  } else {
    pick_up_trinket(hold)
  }
}

fn pick_up(hook: Hook) {
  afternoon.leave()
  let_page_move()
  (@picked, @aim, @carried, @aimed_shift, @complaint) = (hook, none, none, none, none)
}

fn pick_up_trinket(hold: Hold) {
  afternoon.leave()
  empty_hand()
  (@carried, @complaint) = (hold, none)
  if hold.from is some(owner) { watch(owner) }
}

fn tie_to(hook: Hook) { carry_out(attempt_at(hook)) }

// This takes the trinket off if the household is none.
pub fn put_on(owner: Neighbor?) {
  carry_out(shift_to(owner).map(shift => tying.attempt_shift(game.rigging, shift)))
}

// Hangs a line again from its basket. A trial would hide any refusal, so that ends first.
pub fn put_back(line: Line) {
  look_away()
  carry_out(tying.attempt_put_back(game.rigging, line))
}

// After a refusal the rope or the trinket stays in hand, for another try.
fn carry_out(attempt: Attempt?) {
  match attempt {
    some(:refused(_, why)) => @complaint = why
    some(:allowed(line, rigging)) => {
      watch(line.owner())
      game.restring(rigging)
    }
    none => let_go()
  }
}

pub fn aim_at(hook: Hook) {
  if game.rigging.line_on(hook) is some(line) { aim_at_line(line.owner()) }
  if @picked is not none { (@aim, @pointer) = (hook, none) }
}

pub fn aim_at_line(owner: Neighbor) {
  watch(owner)
  if @carried is not none { (@aimed_shift, @pointer) = (shift_to(owner), none) }
}

pub fn aim_at_stall() { @aimed_shift = shift_to(none) }

pub fn take_down_what_is_held() {
  if @carried is not none { return put_on(none) }
  if @anchor is some(hook) and game.rigging.line_on(hook) is some(line) {
    game.take_down(line.owner())
  }
}

fn on_screen(event: PointerEvent) -> Place { Place { x: event.client_x, y: event.client_y } }

fn is_stray(event: PointerEvent) -> Bool { @pressed is some(held) and held.pointer_id != event.id }

live is_dragging = @pressed is not none and @has_dragged

// A finger only aims while it drags. Otherwise it's tapping, scrolling or zooming.
pub fn can_aim(event: PointerEvent) -> Bool {
  not is_stray(event) and (@is_dragging or not event.touch)
}

pub fn press(handle: Handle, event: PointerEvent) {
  if event.button != 0 or is_stray(event) { return }
  (@pressed, @has_dragged) =
    (Press { handle, pointer_id: event.id, on_screen: on_screen(event) }, false)
}

pub fn move_to(at: Place, event: PointerEvent) {
  if is_stray(event) { return }
  if @pressed is some(held)
      and not @has_dragged
      and held.on_screen.distance_to(on_screen(event)) > tap_wobble {
    start_drag(held.handle, at)
  }

  if not can_aim(event) { return }

  // A mouse that was pressed on the grass goes on aiming.
  if @pressed is none { let_page_move() }
  watch_line_near(at)
  if @picked is not none { (@pointer, @aim) = (at, hook_near(at)) }
  if @carried is not none {
    @pointer = at
    @aimed_shift = if is_dragged_to_stall(at, event) {
      shift_to(none)
    } else if owner_near(at, event) is some(owner) {
      shift_to(owner)
    } else {
      none
    }
  }
}

fn start_drag(handle: Handle, at: Place) {
  match handle {
    :hook(hook) if place.of_point(hook.at).distance_to(at) <= reach => return
    :hook(hook) => pick_up(hook)
    :trinket(hold) => pick_up_trinket(hold)
  }

  @has_dragged = true
}

// The event is for the box that holds the map, with the stall below it.
fn is_dragged_to_stall(at: Place, event: PointerEvent) -> Bool {
  @pressed is not none
    and at.y > place.picture_height
    and event.y <= event.height
    and 0.0 <= event.x <= event.width
}

// Whose line a trinket would go to from here. Right on a hook or a tied trinket, it's what a click
// on that would choose. Anywhere else it's the nearest rope in reach.
fn owner_near(at: Place, event: PointerEvent) -> Neighbor? {
  for hook in game.valley.hooks() {
    if is_on_button("#hook-{hook.at.height}", event) { return game.rigging.line_on(hook)?.owner() }
  }

  for it in game.tied {
    owner = it.line.owner()
    if is_on_button("#grip-{owner.name}", event) or it.at.distance_to(at) <= trinkets.radius {
      return owner
    }
  }

  game.rigging.lines
    .filter(line => distance_to(line, at) <= reach)
    .min_by(line => distance_to(line, at).ordered_bits())
    ?.owner()
}

// The map's buttons are round. They're measured, since they don't shrink with the map on a phone.
fn is_on_button(selector: Str, event: PointerEvent) -> Bool {
  box = page.rect(selector) else return false
  middle = Place { x: box.x + box.width / 2.0, y: box.y + box.height / 2.0 }
  middle.distance_to(on_screen(event)) <= box.width / 2.0
}

fn distance_to(line: Line, at: Place) -> F64 {
  at.distance_to_segment(start_of(line), end_of(line))
}

fn hook_near(at: Place) -> Hook? {
  game.valley.hooks()
    .filter(hook => place.of_point(hook.at).distance_to(at) <= reach)
    .min_by(hook => place.of_point(hook.at).distance_to(at).ordered_bits())
}

// The pointer came up. Unless that ends a drag, the click that follows does the work.
pub fn release(event: PointerEvent) {
  if is_stray(event) { return }
  was_pressed = @pressed.take() is not none
  if not (was_pressed and @has_dragged) { return }
  if @aim is some(hook) { tie_to(hook) }
  if @aimed_shift is some(shift) { put_on(shift.to) }
  empty_hand()
}

// The browser took the pointer away, as it does to scroll or zoom. Only a drag is lost by that.
pub fn interrupt(event: PointerEvent) {
  if is_stray(event) { return }
  if @is_dragging { let_go() } else { @pressed = none }
}

// A click on the map that missed every button still ties what's in hand, if it's aimed at
// something.
pub fn click_at(at: Place, event: PointerEvent) {
  watch_line_near(at)
  if @carried is not none and owner_near(at, event) is some(owner) { return put_on(owner) }
  if @picked is not none and hook_near(at) is some(hook) { tie_to(hook) } else { let_go() }
}

pub fn leave_map(event: PointerEvent) {
  if can_aim(event) { look_away() }
}

// The pointer left the map, or the focus left a hook, so a trial mustn't go on showing.
pub fn look_away() { (@aim, @aimed_shift, @pointer) = (none, none, none) }
