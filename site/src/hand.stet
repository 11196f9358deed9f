// What's in the player's hand. They can pick two hooks in turn, or drag from one to the other, and
// take a balloon or a stone to a line in the same ways.
import page
import ./afternoon
import ./forecast { forecast }
import ./game
import ./passes { end_of, start_of }
import ./place { Place }
import ./rigging { Shift }
import ./side_view
import ./stillness
import ./trinkets
import ./tying { Attempt, Reason }
import ./valley { Hook, Line, Neighbor, Trinket }

// How near the pointer has to be, in the picture's units, for a rope to jump to a hook, or a
// trinket to a rope.
const reach = 42.0

// How many pixels a finger may roll during a tap. On a phone, that can take it out of reach.
const tap_wobble = 12.0

// A trinket, and the household whose line it's on. That's none if it's free.
pub data Hold { trinket: Trinket, from: Neighbor? = none }

// What can be picked up. Each has a button, and a rope's is the hook that it's picked at.
pub type Item = rope(Hook) | trinket(Hold)

// Where an item can be taken. A rope goes to a hook, and a trinket to a line or back to the stall.
pub type Target = hook(Hook) | line(Neighbor) | stall

// A hand holds one item, and has no aim without it.
data Grasp { item: Item, aim: Target? = none }

var grasp: Grasp? = none

pub live held = @grasp?.item
pub live aim = @grasp?.aim

pub live anchor = if @held is some(:rope(picked)) {
  some(tying.anchor_for(game.rigging, picked))
} else {
  none
}

pub live carried = if @held is some(:trinket(hold)) { some(hold) } else { none }

// Where the item in hand is drawn while it's loose.
pub var pointer: Place? = none

// A finger or a mouse that went down on an item. It's the only one that counts until it comes up.
data Press { item: Item, pointer_id: Int, on_screen: Place }

var pressed: Press? = none
var has_dragged = false

// What's proved of `tying.attempt` is for hooks of the valley that's being played.
tested claim every item in [@held, @pressed?.item] {
  if item is some(:rope(hook)) { game.valley.hooks().has(hook) }
}

tested claim if @aim is some(:hook(hook)) { game.valley.hooks().has(hook) }

// No line can be changed or tried out while an afternoon is being shown.
tested claim if @held is not none { afternoon.minute is none }

// Why the last step was refused.
pub var complaint: Reason? = none

// What would happen if what's in hand were tied where it's aimed.
pub live trial = attempt_at(stillness.preview.aim)
pub live trial_shift = shift_to(stillness.preview.aim)

// The page shows the trial as though it were tied already, so that it can be judged first.
pub live fates = if @trial is some(:allowed(_, rigging)) {
  forecast(rigging.lines)
} else {
  game.fates
}

fn watch_line_near(at: Place) {
  for line in game.rigging.lines {
    if distance_to(line, at) < 16.0 { side_view.watch(line.owner()) }
  }
}

// The household whose line this is tied to, or is an end of.
fn owner_of(item: Item) -> Neighbor? {
  match item {
    :rope(hook) => game.rigging.line_on(hook)?.owner()
    :trinket(hold) => hold.from
  }
}

// Where another item's button takes the one in hand. For a trinket, it stands for its line.
pub fn target_of(button: Item) -> Target? {
  match (try @held, button) {
    (:rope(_), :rope(hook)) => :hook(hook)
    (:rope(_), :trinket(_)) => none
    (:trinket(_), _) => :line(try owner_of(button))
  }
}

// It's none if there's nothing in hand, or if taking that to the target would only put it back.
pub fn attempt_at(target: Target?) -> Attempt? {
  if shift_to(target) is some(shift) { return tying.attempt_shift(game.rigging, shift) }
  some(:hook(hook)) = target else return none
  from = try @anchor
  if hook == from or @held == :rope(hook) { return none }
  tying.attempt(game.valley, game.rigging, from, hook)
}

// The step that takes the trinket in hand to the target. There's none if it's there already.
fn shift_to(target: Target?) -> Shift? {
  Hold { trinket, from } = try @carried
  to: Neighbor? = match try target {
    :line(owner) => owner
    :stall => none
    :hook(_) => return none
  }

  if to == from { none } else { Shift { trinket, from, to } }
}

// Every change of what's in hand comes through here, and the page shows it at once.
fn change_to(next: Item?) {
  @grasp = next.map(item => Grasp { item })
  stillness.let_page_move()

  // A new rope runs to wherever the pointer last was, but a trinket waits for it to move.
  if next is not some(:rope(_)) { @pointer = none }
}

// This is a fresh start, so it ends the afternoon and any refusal.
fn pick_up(item: Item) {
  afternoon.leave()
  change_to(item)
  @complaint = none
  if item is :trinket(hold) and hold.from is some(owner) { side_view.watch(owner) }
}

// A drag ends with an empty hand, even after a refusal. That stays, to say why nothing was tied.
fn drop() {
  if @aim is some(target) { tie_to(target) }
  change_to(none)
}

// This leaves nothing at all going on: no item, no refusal, and no press to turn into a drag.
pub fn let_go() {
  change_to(none)
  (@pressed, @complaint) = (none, none)
}

// The pointer left the map, or the focus left a button. The item stays in hand, but a trial mustn't
// go on showing.
pub fn look_away() {
  aim_at(none)
  @pointer = none
}

pub fn aim_at(target: Target?) {
  // A trinket is never aimed at the place that it's in.
  is_no_step = @carried is not none and shift_to(target) is none
  if edit @grasp is some(it) {
    it.aim = if is_no_step { none } else { target }
  }
}

// The pointer moved to this place, where it aims at the target.
fn follow(at: Place, target: Target?) {
  aim_at(target)
  if @held is not none { @pointer = at }
}

// The focus came to an item's button.
pub fn look_at(button: Item) {
  if owner_of(button) is some(owner) { side_view.watch(owner) }
  if target_of(button) is some(target) {
    aim_at(target)
    @pointer = none
  }
}

// A click on an item's button, or Enter or Space.
pub fn choose(button: Item, is_by_pointer: Bool) {
  // The browser ends a drag with a click on the button where it began.
  if is_by_pointer and @has_dragged { return }
  if @held == button { return let_go() }
  if target_of(button) is some(target) { tie_to(target) } else { pick_up(button) }
}

pub fn tie_to(target: Target) { carry_out(attempt_at(target)) }

// Hangs a line again from its basket. A trial would hide any refusal, so that ends first.
pub fn put_back(line: Line) {
  look_away()
  carry_out(tying.attempt_put_back(game.rigging, line))
}

// After a refusal the item stays in hand, for another try.
fn carry_out(attempt: Attempt?) {
  match attempt {
    some(:refused(_, why)) => @complaint = why
    some(:allowed(line, rigging)) => {
      side_view.watch(line.owner())
      game.restring(rigging)
    }
    none => let_go()
  }
}

pub fn take_down_what_is_held() {
  item = @held else return
  if item is :trinket(_) { return tie_to(:stall) }
  if owner_of(item) is some(owner) { game.take_down(owner) }
}

fn on_screen(event: PointerEvent) -> Place { Place { x: event.client_x, y: event.client_y } }

fn is_stray(event: PointerEvent) -> Bool {
  @pressed is some(first) and first.pointer_id != event.id
}

pub fn is_main_press(event: PointerEvent) -> Bool { event.button == 0 and not is_stray(event) }

live is_dragging = @pressed is not none and @has_dragged

// A finger only aims while it drags. Otherwise it's tapping, scrolling or zooming.
pub fn can_aim(event: PointerEvent) -> Bool {
  not is_stray(event) and (@is_dragging or not event.touch)
}

pub fn press(item: Item, event: PointerEvent) {
  if not is_main_press(event) { return }
  (@pressed, @has_dragged) =
    (Press { item, pointer_id: event.id, on_screen: on_screen(event) }, false)
}

pub fn move_to(at: Place, event: PointerEvent) {
  if is_stray(event) { return }
  if @pressed is some(start)
      and not @has_dragged
      and start.on_screen.distance_to(on_screen(event)) > tap_wobble {
    start_drag(start.item, at)
  }

  if not can_aim(event) { return }

  // A mouse that was pressed on the grass goes on aiming.
  if @pressed is none { stillness.let_page_move() }
  watch_line_near(at)
  is_taking_off = @carried is not none and is_dragged_to_stall(at, event)
  follow(at, if is_taking_off { :stall } else { target_near(at, event) })
}

fn start_drag(item: Item, at: Place) {
  if item is :rope(hook) and place.of_point(hook.at).distance_to(at) <= reach { return }
  pick_up(item)
  @has_dragged = true
}

// Where on the map the item in hand would go from here.
fn target_near(at: Place, event: PointerEvent) -> Target? {
  match try @held {
    :rope(_) => :hook(try hook_near(at))
    :trinket(_) => :line(try owner_near(at, event))
  }
}

// The event is for the box that holds the map, with the stall below it.
fn is_dragged_to_stall(at: Place, event: PointerEvent) -> Bool {
  @pressed is not none
    and at.y > place.picture_height
    and event.y <= event.height
    and 0.0 <= event.x <= event.width
}

// Whose line a trinket would go to from here. Right on a hook or a tied trinket, it's what a click
// on that would choose. Anywhere else it's the nearest rope in reach.
fn owner_near(at: Place, event: PointerEvent) -> Neighbor? {
  for hook in game.valley.hooks() {
    if is_on_button("#hook-{hook.at.height}", event) { return game.rigging.line_on(hook)?.owner() }
  }

  for it in game.tied {
    owner = it.line.owner()
    if is_on_button("#grip-{owner.name}", event) or it.at.distance_to(at) <= trinkets.radius {
      return owner
    }
  }

  game.rigging.lines
    .filter(line => distance_to(line, at) <= reach)
    .min_by(line => distance_to(line, at).ordered_bits())
    ?.owner()
}

// The map's buttons are round. They're measured, since they don't shrink with the map on a phone.
fn is_on_button(selector: Str, event: PointerEvent) -> Bool {
  box = page.rect(selector) else return false
  middle = Place { x: box.x + box.width / 2.0, y: box.y + box.height / 2.0 }
  middle.distance_to(on_screen(event)) <= box.width / 2.0
}

fn distance_to(line: Line, at: Place) -> F64 {
  at.distance_to_segment(start_of(line), end_of(line))
}

fn hook_near(at: Place) -> Hook? {
  game.valley.hooks()
    .filter(hook => place.of_point(hook.at).distance_to(at) <= reach)
    .min_by(hook => place.of_point(hook.at).distance_to(at).ordered_bits())
}

// The pointer came up. Unless that ends a drag, the click that follows does the work.
pub fn release(event: PointerEvent) {
  if is_stray(event) { return }
  was_pressed = @pressed.take() is not none
  if was_pressed and @has_dragged { drop() }
}

// The browser took the pointer away, as it does to scroll or zoom. Only a drag is lost by that.
pub fn interrupt(event: PointerEvent) {
  if is_stray(event) { return }
  if @is_dragging { let_go() } else { @pressed = none }
}

// A click on the map that missed every button still ties what's in hand, if it's aimed at
// something.
pub fn click_at(at: Place, event: PointerEvent) {
  watch_line_near(at)
  if target_near(at, event) is some(target) { tie_to(target) } else { let_go() }
}

pub fn leave_map(event: PointerEvent) {
  if can_aim(event) { look_away() }
}
