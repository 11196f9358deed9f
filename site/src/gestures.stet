// Tells taps from drags and scrolls, and passes on to the hand what each of them means.
import ./aiming { on_screen }
import ./game
import ./hand { Item }
import ./place { Place }
import ./side_view
import ./stillness

// How many pixels a finger may roll during a tap. On a phone, that can take it out of reach.
const tap_wobble = 12.0

// A finger or a mouse that went down on an item. It's the only one that counts until it comes up.
data Press { item: Item, pointer_id: Int, on_screen: Place }

var pressed: Press? = none

// This outlasts the press, since the browser ends a drag with a click on the button where it began.
var has_dragged = false

live is_dragging = @pressed is not none and @has_dragged

// A drag can only pick up a hook of the valley that's being played.
tested claim if @pressed?.item is some(:rope(hook)) { game.valley.hooks().has(hook) }

fn is_stray(event: PointerEvent) -> Bool {
  @pressed is some(first) and first.pointer_id != event.id
}

// Whether this is the mouse's main button, or a finger that counts.
pub fn is_main_press(event: PointerEvent) -> Bool { event.button == 0 and not is_stray(event) }

// A finger only aims while it drags. Otherwise it's tapping, scrolling or zooming.
pub fn can_aim(event: PointerEvent) -> Bool {
  not is_stray(event) and (@is_dragging or not event.touch)
}

pub fn press(item: Item, event: PointerEvent) {
  if not is_main_press(event) { return }
  (@pressed, @has_dragged) =
    (Press { item, pointer_id: event.id, on_screen: on_screen(event) }, false)
}

pub fn forget_press() { @pressed = none }

pub fn move_to(at: Place, event: PointerEvent) {
  if is_stray(event) { return }
  if @pressed is some(start) and not @has_dragged and is_drag(start, at, event) {
    hand.pick_up(start.item)
    @has_dragged = true
  }

  if not can_aim(event) { return }

  // A mouse that was pressed on the grass goes on aiming.
  if @pressed is none { stillness.let_page_move() }
  watch_rope_at(at)
  item = hand.held else return
  is_taking_off = item is :trinket(_) and @pressed is not none and aiming.is_on_stall(at, event)
  hand.follow(at, if is_taking_off { :stall } else { aiming.target_near(item, at, event) })
}

// A press is still a tap while it only wobbles, or stays in reach of the hook where it began.
fn is_drag(start: Press, at: Place, event: PointerEvent) -> Bool {
  start.on_screen.distance_to(on_screen(event)) > tap_wobble
    and not (start.item is :rope(hook) and aiming.is_in_reach(hook, at))
}

fn watch_rope_at(at: Place) {
  if aiming.owner_pointed_at(at) is some(owner) { side_view.watch(owner) }
}

// The pointer came up. Unless that ends a drag, the click that follows does the work.
pub fn release(event: PointerEvent) {
  if is_stray(event) { return }
  was_pressed = @pressed.take() is not none
  if was_pressed and @has_dragged { hand.drop() }
}

// The browser took the pointer away, as it does to scroll or zoom. Only a drag is lost by that.
pub fn interrupt(event: PointerEvent) {
  if is_stray(event) { return }
  if @is_dragging { hand.let_go() } else { forget_press() }
}

pub fn leave_map(event: PointerEvent) {
  if can_aim(event) { hand.look_away() }
}

// A click on an item's button, or Enter or Space.
pub fn click_on(button: Item, is_by_pointer: Bool) {
  if not (is_by_pointer and @has_dragged) { hand.choose(button) }
}

// A click on the map that missed every button still ties what's in hand, if there's a target near.
pub fn click_at(at: Place, event: PointerEvent) {
  watch_rope_at(at)
  if hand.held is some(item) and aiming.target_near(item, at, event) is some(target) {
    hand.tie_to(target)
  } else {
    hand.let_go()
  }
}
