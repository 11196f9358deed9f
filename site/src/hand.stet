// What's in the player's hand, where it's aimed, and what comes of tying it there.
import ./afternoon
import ./forecast { forecast }
import ./game
import ./gestures
import ./place { Place }
import ./rigging { Shift }
import ./side_view
import ./stillness
import ./tying { Attempt, Reason }
import ./valley { Hook, Line, Neighbor, Trinket }

// A trinket, and the household whose line it's on. That's none if it's free.
pub data Hold { trinket: Trinket, from: Neighbor? = none }

// What can be picked up. Each has a button, and a rope's is the hook that it's picked at.
pub type Item = rope(Hook) | trinket(Hold)

// Where an item can be taken. A rope goes to a hook, and a trinket to a line or back to the stall.
pub type Target = hook(Hook) | line(Neighbor) | stall

// A hand holds one item, and has no aim without it.
data Grasp { item: Item, aim: Target? = none }

var grasp: Grasp? = none

pub live held = @grasp?.item
pub live aim = @grasp?.aim

pub live anchor = if @held is some(:rope(picked)) {
  some(tying.anchor_for(game.rigging, picked))
} else {
  none
}

pub live carried = if @held is some(:trinket(hold)) { some(hold) } else { none }

// Where the item in hand is drawn while it's loose.
pub var pointer: Place? = none

// Why the last step was refused.
pub var complaint: Reason? = none

// What's proved of `tying.attempt` is for hooks of the valley that's being played.
tested claim if @held is some(:rope(hook)) { game.valley.hooks().has(hook) }
tested claim if @aim is some(:hook(hook)) { game.valley.hooks().has(hook) }

// No line can be changed or tried out while an afternoon is being shown.
tested claim if @held is not none { afternoon.minute is none }

// What would happen if what's in hand were tied where it's aimed.
pub live trial = attempt_at(stillness.preview.aim)
pub live trial_shift = shift_to(stillness.preview.aim)

// The page shows the trial as though it were tied already, so that it can be judged first.
pub live fates = if @trial is some(:allowed(_, rigging)) {
  forecast(rigging.lines)
} else {
  game.fates
}

// The household whose line this is tied to, or is an end of.
fn owner_of(item: Item) -> Neighbor? {
  match item {
    :rope(hook) => game.rigging.line_on(hook)?.owner()
    :trinket(hold) => hold.from
  }
}

// Where another item's button takes the one in hand. For a trinket, it stands for its line.
pub fn target_of(button: Item) -> Target? {
  match (try @held, button) {
    (:rope(_), :rope(hook)) => :hook(hook)
    (:rope(_), :trinket(_)) => none
    (:trinket(_), _) => :line(try owner_of(button))
  }
}

// It's none if there's nothing in hand, or if taking that to the target would only put it back.
pub fn attempt_at(target: Target?) -> Attempt? {
  if shift_to(target) is some(shift) { return tying.attempt_shift(game.rigging, shift) }
  some(:hook(hook)) = target else return none
  from = try @anchor
  if hook == from or @held == :rope(hook) { return none }
  tying.attempt(game.valley, game.rigging, from, hook)
}

// The step that takes the trinket in hand to the target. There's none if it's there already.
fn shift_to(target: Target?) -> Shift? {
  Hold { trinket, from } = try @carried
  to: Neighbor? = match try target {
    :line(owner) => owner
    :stall => none
    :hook(_) => return none
  }

  if to == from { none } else { Shift { trinket, from, to } }
}

// Every change of what's in hand comes through here, and the page shows it at once.
fn change_to(next: Item?) {
  @grasp = next.map(item => Grasp { item })
  stillness.let_page_move()

  // A new rope runs to wherever the pointer last was, but a trinket waits for it to move.
  if next is not some(:rope(_)) { @pointer = none }
}

// This is a fresh start, so it ends the afternoon and any refusal.
pub fn pick_up(item: Item) {
  afternoon.leave()
  change_to(item)
  @complaint = none
  if item is :trinket(hold) and hold.from is some(owner) { side_view.watch(owner) }
}

// A drag ends with an empty hand, even after a refusal. That stays, to say why nothing was tied.
pub fn drop() {
  if @aim is some(target) { tie_to(target) }
  change_to(none)
}

// This leaves nothing at all going on: no item, no refusal, and no press to turn into a drag.
pub fn let_go() {
  change_to(none)
  @complaint = none
  gestures.forget_press()
}

// The pointer left the map, or the focus left a button. The item stays in hand, but a trial mustn't
// go on showing.
pub fn look_away() {
  aim_at(none)
  @pointer = none
}

pub fn aim_at(target: Target?) {
  item = @held else return

  // A trinket is never aimed at the place that it's in.
  next = if item is :trinket(_) and shift_to(target) is none { none } else { target }

  // Most moves of the pointer keep the aim, and then nothing that reads the hand need be looked at.
  if next != @aim { @grasp = Grasp { item, aim: next } }
}

// The item in hand follows the pointer to this place, where it aims at the target.
pub fn follow(at: Place, target: Target?) {
  aim_at(target)
  @pointer = at
}

// The focus came to an item's button.
pub fn look_at(button: Item) {
  if owner_of(button) is some(owner) { side_view.watch(owner) }
  if target_of(button) is some(target) {
    aim_at(target)
    @pointer = none
  }
}

// An item's button puts that item back, ties the one in hand, or else picks its own up.
pub fn choose(button: Item) {
  if @held == button { return let_go() }
  if target_of(button) is some(target) { tie_to(target) } else { pick_up(button) }
}

pub fn tie_to(target: Target) { carry_out(attempt_at(target)) }

// Hangs a line again from its basket. A trial would hide any refusal, so that ends first.
pub fn put_back(line: Line) {
  look_away()
  carry_out(tying.attempt_put_back(game.rigging, line))
}

// After a refusal the item stays in hand, for another try.
fn carry_out(attempt: Attempt?) {
  match attempt {
    some(:refused(_, why)) => @complaint = why
    some(:allowed(line, rigging)) => {
      side_view.watch(line.owner())
      game.restring(rigging)
    }
    none => let_go()
  }
}

pub fn take_down_what_is_held() {
  item = @held else return
  if item is :trinket(_) { return tie_to(:stall) }
  if owner_of(item) is some(owner) { game.take_down(owner) }
}
