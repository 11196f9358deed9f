import math
import test_tabs { BrowserTab, css, open_tab }
import ./player {
  advice, free, go_to, holds_nothing, hook, in_hand, join, move_to_phone, open_knots, open_valley,
  rope, tied, tied_on, times_below_map,
}
import ./valley { Knots }

with test_tabs

// In the first valley Ada has hooks at 37 and 52, Bruno at 32, Cleo at 12 and 28, and Dov, who has
// no washing, at 60 and 49. Cleo's line is up from 12 to 60.

test "picking two hooks hangs the first home's washing, and empties its basket" {
  tab = open_tab("/")
  expect tab.texts(css(".basket")) == ["45 m", "50 m"]
  tab.click(hook(37))
  expect advice(tab) == "Ada's white shirts need 45 m of line. Pick a glowing hook."
  expect tab.texts(css(".hook.open")) == ["49"]
  tab.click(hook(49))
  expect rope(tab, "ada") == "M 750 510 L 150 270"
  expect tab.texts(css(".basket")) == ["50 m"]
}

test "a line that's begun at a home with no washing takes the other end's" {
  tab = open_tab("/")
  join(tab, 49, 37)
  expect rope(tab, "ada") == "M 750 510 L 150 270"
}

test "a rope from a home with no washing is refused at another, and goes to one that has some" {
  tab = open_valley(4, [(41, 32)])
  tab.click(hook(43))
  expect advice(tab) == "Bruno has no washing today. Take the line to someone who has."
  tab.click(hook(30))
  expect advice(tab) == "Neither end has any washing. Start from a home that has."
  expect in_hand(tab) == ["43"]
  tab.click(hook(20))
  expect tied(tab) == "20 32 41 43"
    and tab.attribute(hook(43), "aria-description") == "Holds Cleo's line"
  expect tab.texts(css(".load[data-owner=cleo] .outlook")) == ["After Ada, dry at 2:30 pm"]
}

test "each refusal says why, and leaves the rope in hand" {
  tab = open_tab("/")
  join(tab, 37, 32)
  expect advice(tab) == "Too short: Ada's white shirts need 45 m, and this is 41 m."
  tab.click(hook(52))
  expect advice(tab) == "A line has to cross to another home."
  tab.click(hook(60))
  expect advice(tab) == "That hook is taken by Cleo's line."
  expect tied(tab) == "12 60"
  tab.click(hook(49))
  expect tied(tab) == "12 37 49 60"
}

test "Escape, the same hook again or a click on the grass puts the rope back" {
  tab = open_tab("/")
  tab.click(hook(37))
  expect in_hand(tab) == ["37"]
  match each(0..3) {
    0 => tab.press("escape")
    1 => tab.click(hook(37))
    else => tab.click(css(".air"))
  }

  expect holds_nothing(tab) and tied(tab) == "12 60"
}

test "picking either end of a line moves its far end" {
  tab = open_tab("/")
  join(tab, each(12, 60), 49)
  expect tied(tab) == "12 49"
}

test "a line can move to its own home's other hook" {
  tab = open_tab("/")
  join(tab, 12, 28)
  expect tied(tab) == "28 60"
}

test "a line can be strung with the keyboard, and is shown before it's tied" {
  tab = open_tab("/")
  tab.press_in(hook(37), "enter")
  tab.focus(hook(49))
  expect advice(tab) == "That's 65 m of line, enough for Ada's white shirts."
  expect tied(tab) == "12 37 49 60"
  tab.press("escape")
  expect tied(tab) == "12 60"
  tab.press_in(hook(37), "space")
  tab.press_in(hook(49), "enter")
  tab.press("escape")
  expect tied(tab) == "12 37 49 60"
}

test "dragging ties a line, and leaves nothing in hand" {
  tab = open_tab("/")
  tab.drag(hook(37), hook(49))
  expect tied(tab) == "12 37 49 60" and holds_nothing(tab)
  join(tab, 32, 52)
  expect tied(tab) == "12 32 37 49 52 60"
}

test "a drag that's refused, dropped off the map or canceled changes nothing" {
  tab = open_tab("/")
  tab.drag(hook(37), hook(32))
  expect advice(tab) == "Too short: Ada's white shirts need 45 m, and this is 41 m."
  tab.drag(hook(60), css("h1"))
  expect tied(tab) == "12 60" and holds_nothing(tab)

  tab.point_at(hook(37), 10.0, 10.0)
  tab.pointer_down()
  tab.point_at(hook(49), 10.0, 10.0)
  expect tied(tab) == "12 37 49 60"
  tab.press("escape")
  tab.pointer_up()
  expect tied(tab) == "12 60" and holds_nothing(tab)
}

test "a finger can tap two hooks, or drag between them" {
  tab = move_to_phone(open_tab("/"), 390, 800)
  tab.tap(hook(37))
  tab.tap(hook(49))
  tab.finger_down(hook(32), 10.0, 10.0)
  tab.finger_move(hook(52), 10.0, 10.0)
  tab.finger_up()
  expect tied(tab) == "12 32 37 49 52 60"
}

test "a line that was only being tried goes when the focus moves on" {
  tab = open_tab("/")
  tab.press_in(hook(37), "enter")
  tab.focus(hook(49))
  tab.press("tab")
  expect tied(tab) == "12 60"
}

test "a touch that's interrupted ties nothing" {
  tab = move_to_phone(open_tab("/"), 1280, 800)
  tab.finger_down(hook(37), 10.0, 10.0)
  tab.finger_move(hook(49), 10.0, 10.0)
  expect tied(tab) == "12 37 49 60"
  tab.cancel_touch()
  expect tied(tab) == "12 60" and holds_nothing(tab)
}

// Dov's hook at 49 m is at 150, 270 in the picture.
test "a click just beside a hook ties the rope to it" {
  tab = open_tab("/")
  tab.click(hook(37))
  tab.point_at(css(".air"), 150.0, 305.0)
  tab.pointer_down()
  tab.pointer_up()
  expect tied(tab) == "12 37 49 60" and holds_nothing(tab)
}

// Ada's hook is 75 m along a map that's 100 m wide, and 51 m down its 70.
test "a hook's button is at the end of its rope" {
  style = open_tab("/").attribute(hook(37), "style") else ""
  expect style.contains("left: 75%;") and style.contains("top: 72.857")
}

// Elke's overalls need 70 m, and only Cleo's two hooks are that far from hers at 24 m.
test "a rope that no hook will take says so" {
  tab = open_valley(2, [(63, 34), (29, 51)])
  tab.click(hook(24))
  expect tab.count(css(".hook.open")) == 0
  expect advice(tab)
    == "No other hook will take Elke's overalls from here. Move another line, or try a different hook."
}

test "another finger on the grass doesn't tie a line that's still being dragged" {
  tab = move_to_phone(open_tab("/"), 390, 800)
  tab.finger_down(hook(12), 10.0, 10.0)
  tab.finger_move(hook(49), 10.0, 10.0)
  tab.finger_down(css(".air"), 500.0, 650.0, finger: 2)
  tab.finger_up(finger: 2)
  tab.finger_move(hook(32), 10.0, 10.0)
  tab.finger_up()
  expect tied(tab) == "12 32"
}

// What a second finger does, while the first drags Cleo's line from 12 m past 49 m to 32 m.
type Stray = rests_on_grass | rests_on_hook | slides_to_hook

fn put_down(tab: BrowserTab, stray: Stray) {
  match stray {
    :rests_on_grass => tab.finger_down(css(".air"), 500.0, 650.0, finger: 2)
    :rests_on_hook => tab.finger_down(hook(37), 10.0, 10.0, finger: 2)
    :slides_to_hook => {
      tab.finger_down(hook(37), 10.0, 10.0, finger: 2)
      tab.finger_move(hook(28), 10.0, 10.0, finger: 2)
    }
  }
}

test "only the finger that took the rope aims it and ties it, whatever another does and when" {
  set_time_limit(5m)
  tab = move_to_phone(open_tab("/"), 390, 800)
  stray = Stray.all[each(0..Stray.all.size)]
  (lands_at, lifts_at) = each((0, 0), (0, 1), (1, 1), (1, 2), (2, 2), (2, 3))
  tab.finger_down(hook(12), 10.0, 10.0)
  for moment in 0..=3 {
    match moment {
      1 => tab.finger_move(hook(49), 10.0, 10.0)
      2 => tab.finger_move(hook(32), 10.0, 10.0)
      3 => tab.finger_up()
      else => {}
    }

    if moment == lands_at { put_down(tab, stray) }
    if moment == lifts_at { tab.finger_up(finger: 2) }
    expect tied(tab) == ["12 60", "12 49", "12 32", "12 32"][moment]
    expect tab.is_enabled("Undo") == (moment == 3)
  }

  expect holds_nothing(tab)
}

// On a phone a hook's button is 24 pixels wide.
test "a tap at the edge of a hook ties the rope, though the finger rolls a little" {
  tab = move_to_phone(open_tab("/"), 360, 800)
  tab.tap(hook(37))
  tab.finger_down(hook(49), 22.0, 12.0)
  tab.finger_move(hook(49), 28.0, 12.0)
  tab.finger_up()
  expect tied(tab) == "12 37 49 60"
}

// The finger lands 10 pixels from the hook's middle, and rolls 9 more the same way.
fn tap_clumsily(tab: BrowserTab, height: Int, radians: F64) {
  middle = tab.bounding_box(hook(height)).width / 2.0
  (across, down) = (radians.cos(), radians.sin())
  tab.finger_down(hook(height), middle + 10.0 * across, middle + 10.0 * down)
  tab.finger_move(hook(height), middle + 19.0 * across, middle + 19.0 * down)
  tab.finger_up()
}

test "a clumsy tap does what a neat one would, on any side of a hook and any size of screen" {
  set_time_limit(3m)
  tab = move_to_phone(open_tab("/"), each(320, 390, 768), 800)
  for eighth in 0..8 {
    radians = F64(eighth) * math.tau / 8.0
    tap_clumsily(tab, 37, radians)
    expect in_hand(tab) == ["37"]
    tap_clumsily(tab, 49, radians)
    expect tied(tab) == "12 37 49 60" and holds_nothing(tab)
    tab.press("ctrl+z")
  }
}

// Cleo's two hooks are only 24 pixels apart here.
test "the shortest drag on the smallest phone is still a drag" {
  tab = move_to_phone(open_tab("/"), 320, 800)
  tab.finger_down(hook(12), 12.0, 12.0)
  tab.finger_move(hook(28), 12.0, 12.0)
  tab.finger_up()
  expect tied(tab) == "28 60"
}

// Fair 1 as it opens. Ada's line won't take the balloon, and Cleo's and Elke's will.
fn at_the_fair(tab: BrowserTab) -> BrowserTab {
  go_to(tab, 1001)
  tab
}

// Places in the picture that are on one line each, or on none.
const on_adas = (340.0, 431.0)
const on_cleos = (450.0, 236.0)
const on_elkes = (300.0, 340.0)
const on_grass = (500.0, 620.0)

fn point(tab: BrowserTab, at: (F64, F64)) { tab.point_at(css(".air"), at.0, at.1) }

test "a balloon that's been picked is tried on the line under the mouse, and a click ties it" {
  tab = at_the_fair(open_tab("/"))
  tab.click("Balloon")
  expect advice(tab) == "Pick a glowing line for the balloon, or either of its hooks."
  point(tab, on_adas)
  expect advice(tab).starts_with("Ada's line would touch Elke's.")
    and tab.count(css(".in-hand")) == 1
  point(tab, on_cleos)
  expect tab.count(css(".halo")) == 0 and tab.is_disabled("Undo")
  tab.pointer_down()
  tab.pointer_up()
  expect tied_on(tab) == ["cleo balloon"] and tab.is_enabled("Undo") and holds_nothing(tab)

  tab.click("The balloon on Cleo's line")
  tab.hover("Take it off")
  expect tab.count(css(".halo")) == 4
  tab.click("Take it off")
  expect tied_on(tab) == [] and tab.is_focused("Balloon") and holds_nothing(tab)
}

test "the balloon again, the grass or a free hook puts the balloon back" {
  tab = at_the_fair(open_tab("/"))
  tab.click("Balloon")
  way = each(0..3)
  match way {
    0 => tab.click("Balloon")
    1 => tab.click(hook(43))
    else => {
      point(tab, on_grass)
      tab.pointer_down()
      tab.pointer_up()
    }
  }

  expect tied_on(tab) == [] and tab.count(css(".willing")) == 0
  expect in_hand(tab).join("") == if way == 1 { "43" } else { "" }
}

test "a mouse drags a balloon onto a line, to another, and back to the stall" {
  tab = at_the_fair(open_tab("/"))
  tab.drag("Balloon", hook(41))
  expect advice(tab).starts_with("Ada's line would touch Elke's.") and holds_nothing(tab)
  tab.drag("Balloon", hook(56))
  expect tied_on(tab) == ["elke balloon"] and holds_nothing(tab)
  tab.drag("The balloon on Elke's line", hook(20))
  expect tied_on(tab) == ["cleo balloon"] and holds_nothing(tab)
  for elsewhere in [css("h1"), css(".profile"), css(".goals")] {
    tab.drag("The balloon on Cleo's line", elsewhere)
    expect tied_on(tab) == ["cleo balloon"] and holds_nothing(tab)
  }

  tab.drag("The balloon on Cleo's line", css(".stall"))
  expect tied_on(tab) == [] and free(tab) == ["Balloon"] and holds_nothing(tab)
}

test "a finger can tap a balloon and then a line, or drag it and see the times first" {
  tab = at_the_fair(move_to_phone(open_tab("/"), 390, 800))
  tab.tap("Balloon")
  tab.finger_down(css(".air"), on_elkes.0, on_elkes.1 + 25.0)
  tab.finger_up()
  expect tied_on(tab) == ["elke balloon"] and holds_nothing(tab)

  tab.finger_down("The balloon on Elke's line", 10.0, 10.0)
  tab.finger_move(css(".air"), on_adas.0, on_adas.1)
  expect advice(tab).starts_with("Ada's line would touch Elke's.")
  tab.finger_move(css(".air"), on_cleos.0, on_cleos.1)
  expect times_below_map(tab) == ["too late", "1:30 pm", "5:00 pm", "3:30 pm"]
  is_interrupted = each(true, false)
  if is_interrupted { tab.cancel_touch() } else { tab.finger_up() }
  expect tied_on(tab) == [if is_interrupted { "elke balloon" } else { "cleo balloon" }]
    and holds_nothing(tab)

  tab.tap(css(".grip"))
  tab.tap("Take it off")
  expect tied_on(tab) == []
}

test "a second finger doesn't aim or tie a balloon that's being dragged" {
  tab = at_the_fair(move_to_phone(open_tab("/"), 390, 800))
  tab.finger_down("Balloon", 10.0, 10.0)
  tab.finger_move(css(".air"), on_cleos.0, on_cleos.1)
  tab.finger_down(css(".air"), on_elkes.0, on_elkes.1, finger: 2)
  tab.finger_up(finger: 2)
  expect tied_on(tab) == ["cleo balloon"] and tab.is_disabled("Undo")
  tab.finger_up()
  expect tied_on(tab) == ["cleo balloon"] and tab.is_enabled("Undo")
}

test "only the last thing picked is in hand, and Delete does nothing to what isn't tied" {
  tab = open_valley(1003, [(57, 21), (20, 31)])
  for (target, label) in [(hook(57), "57"), ("Balloon", "Balloon"), ("Stone", "Stone")] {
    tab.click(target)
    expect in_hand(tab) == [label]
  }

  tab.press("delete")
  expect holds_nothing(tab) and free(tab) == ["Balloon", "Stone"] and tied(tab) == "20 21 31 57"
  tab.click(hook(44))
  tab.press("delete")
  expect in_hand(tab) == ["44"] and tab.is_disabled("Undo")
}

test "a drag from a hook moves its line, and puts back the balloon that was in hand" {
  tab = open_valley(1003, [(57, 21), (20, 31)])
  tab.click("Balloon")
  tab.drag(hook(21), hook(32))
  expect tied(tab) == "20 31 32 57" and tied_on(tab) == []
  expect free(tab) == ["Balloon", "Stone"] and holds_nothing(tab)
  expect tab.texts(css(".load[data-owner=cleo] .outlook")) == ["After Ada, dry at 2:30 pm"]
}

test "a balloon that's taken to its own line stays there, and leaves nothing to undo" {
  tab = open_knots(1001, [Knots { from: 41, to: 42, trinket: :balloon }])
  tab.click("The balloon on Ada's line")
  expect advice(tab) == "No other line will take the balloon."
  tab.click(hook(42))
  expect holds_nothing(tab) and tied_on(tab) == ["ada balloon"] and tab.is_disabled("Undo")
}
