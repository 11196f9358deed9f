// What's under the pointer. Places and distances are in the picture's units, unless they're on the
// screen.
import page
import ./game
import ./hand { Item, Target }
import ./passes { end_of, start_of }
import ./place { Place }
import ./trinkets
import ./valley { Hook, Line, Neighbor }

// How near the pointer has to be for a rope to jump to a hook, or a trinket to a rope.
const reach = 42.0

// How near it has to be to point at a rope. This is far less than `reach`, so that the side view
// doesn't change for a rope that the pointer only passes by.
const pointing_reach = 16.0

// Where on the map this item would go from here.
pub fn target_near(item: Item, at: Place, event: PointerEvent) -> Target? {
  match item {
    :rope(_) => :hook(try hook_near(at))
    :trinket(_) => :line(try owner_near(at, event))
  }
}

pub fn is_in_reach(hook: Hook, at: Place) -> Bool {
  place.of_point(hook.at).distance_to(at) <= reach
}

fn hook_near(at: Place) -> Hook? {
  game.valley.hooks()
    .filter(hook => is_in_reach(hook, at))
    .min_by(hook => place.of_point(hook.at).distance_to(at).ordered_bits())
}

// Whose line a trinket would go to from here. Right on a hook or a tied trinket, it's what a click
// on that would choose. Anywhere else it's the nearest rope in reach.
fn owner_near(at: Place, event: PointerEvent) -> Neighbor? {
  for hook in game.valley.hooks() {
    if is_on_button("#hook-{hook.at.height}", event) { return game.rigging.line_on(hook)?.owner() }
  }

  for it in game.tied {
    owner = it.line.owner()
    if is_on_button("#grip-{owner.name}", event) or it.at.distance_to(at) <= trinkets.radius {
      return owner
    }
  }

  game.rigging.lines
    .filter(line => distance_to(line, at) <= reach)
    .min_by(line => distance_to(line, at).ordered_bits())
    ?.owner()
}

// Whose rope the pointer is on. Where two cross, it's the newer.
pub fn owner_pointed_at(at: Place) -> Neighbor? {
  game.rigging.lines.last_where(line => distance_to(line, at) < pointing_reach)?.owner()
}

// The event is for the box that holds the map, with the stall below it.
pub fn is_on_stall(at: Place, event: PointerEvent) -> Bool {
  at.y > place.picture_height and event.y <= event.height and 0.0 <= event.x <= event.width
}

// The map's buttons are round. They're measured, since they don't shrink with the map on a phone.
fn is_on_button(selector: Str, event: PointerEvent) -> Bool {
  box = page.rect(selector) else return false
  middle = Place { x: box.x + box.width / 2.0, y: box.y + box.height / 2.0 }
  middle.distance_to(on_screen(event)) <= box.width / 2.0
}

fn distance_to(line: Line, at: Place) -> F64 {
  at.distance_to_segment(start_of(line), end_of(line))
}

pub fn on_screen(event: PointerEvent) -> Place { Place { x: event.client_x, y: event.client_y } }
