// Scrolling or zooming alone never changes a line, what's in hand or a refusal.
import test_tabs { BrowserTab, css, open_tab }
import ./player {
  advice, fair_one_solved, hook, in_hand, move_to_phone, open_unplayed, rope, scroll_to,
  take_down_button, tap_calmly, tied, tied_on, times,
}

with test_tabs

// A finger goes up or down the grass at the map's right, until the whole target is on the screen.
fn swipe_to(tab: BrowserTab, target: Str, screen_height: Int) {
  for _ in 0..8 {
    box = tab.bounding_box(target)
    if box.y >= 0.0 and box.y + box.height <= F64(screen_height) { return }
    map = tab.bounding_box(css(".air"))
    middle = (max(map.y, 0.0) + min(map.y + map.height, F64(screen_height))) / 2.0

    // A step on the map itself would scroll its middle into view.
    (x, y) = (map.x + map.width * 0.96, middle - tab.bounding_box(css("main")).y)
    tab.finger_down(css("main"), x, y)
    tab.finger_move(css("main"), x, if box.y < 0.0 { y + 100.0 } else { y - 100.0 })
    tab.finger_up()
  }

  panic("swiping didn't bring it into view")
}

test "a rope outlasts a swipe to its other hook, and a tap on the grass still lets go" {
  set_time_limit(2m)
  (width, height) = each((844, 390), (667, 375))
  tab = move_to_phone(open_tab("/"), width, height)
  tap_calmly(tab, hook(28))
  swipe_to(tab, hook(32), height)
  tap_calmly(tab, hook(32))
  expect tied(tab) == "28 32" and times(tab)[2] == "2:00 pm"

  tap_calmly(tab, "Start over")
  tap_calmly(tab, hook(28))
  tab.finger_down(css(".air"), 500.0, 100.0)
  tab.finger_up()
  expect in_hand(tab) == [] and tied(tab) == "12 60"
}

test "a refusal outlasts a swipe to read it" {
  set_time_limit(2m)
  tab = move_to_phone(open_tab("/"), 844, 390)
  tap_calmly(tab, hook(37))
  tap_calmly(tab, hook(32))
  swipe_to(tab, css(".advice"), 390)
  expect advice(tab) == "Too short: Ada's white shirts need 45 m, and this is 41 m."
  expect in_hand(tab) == ["37"]
  swipe_to(tab, hook(49), 390)
  tap_calmly(tab, hook(49))
  expect rope(tab, "ada") == "M 750 510 L 150 270" and in_hand(tab) == []
}

test "a balloon outlasts a swipe from the stall to a line" {
  set_time_limit(2m)
  tab = move_to_phone(open_unplayed(1001), 844, 390)
  tap_calmly(tab, take_down_button(:elke))
  scroll_to(tab, "Balloon", 330.0)
  tap_calmly(tab, "Balloon")
  expect tab.bounding_box(hook(20)).y < 0.0
  swipe_to(tab, hook(20), 390)
  tap_calmly(tab, hook(20))
  expect tied_on(tab) == ["cleo balloon"]
  expect times(tab) == ["2:30 pm", "1:30 pm", "In the basket", "3:30 pm"]
}

// What a player can be in the middle of.
type Scene = rope | refused_rope | refused_drag | balloon | refused_balloon | refused_put_back

fn set_scene(tab: BrowserTab, scene: Scene) {
  taps: List<Text> = match scene {
    :rope => [hook(41)]
    :refused_rope => [hook(41), hook(53)]
    :refused_drag => []
    :balloon => [css(".grip")]
    :refused_balloon => [css(".grip"), hook(56)]
    :refused_put_back => [take_down_button(:ada), "Balloon", hook(22), css(".put-back")]
  }

  for target in taps { tap_calmly(tab, target) }

  if scene == :refused_drag {
    tab.finger_down(hook(41), 10.0, 10.0)
    tab.finger_move(hook(53), 10.0, 10.0)
    tab.finger_up()
  }

  expect tab.count(css(".advice.warning")) == if scene is :rope | :balloon { 0 } else { 1 }
}

// Somewhere for a finger to land. The first three are on the grass, a rope and just beside a hook.
fn landing_spots(tab: BrowserTab) -> List<(Text, F64, F64)> {
  spots: List<(Text, F64, F64)> = [
    (css(".air"), 500.0, 620.0),
    (css(".air"), 700.0, 410.0),
    (css(".air"), 820.0, 485.0),
    (css(".stall"), 20.0, 20.0),
    (css(".take-off"), 20.0, 20.0),
    (css(".advice"), 20.0, 10.0),
    (css(".load[data-owner=cleo]"), 100.0, 10.0),
    (take_down_button(:elke), 14.0, 14.0),
  ]

  spots.filter(spot => tab.count(spot.0) == 1)
}

fn all_there_is(tab: BrowserTab) -> (Text, Text?, Int) {
  (tab.screen(), tab.stored(:unsent, "laundry"), tab.count(css(".loose, .willing, .in-hand")))
}

test "no swipe, pinch or turn of the wheel changes anything, wherever it starts and whatever is going on" {
  set_time_limit(5m)
  tab = move_to_phone(fair_one_solved(), 390, 664)
  set_scene(tab, Scene.all[each(0..Scene.all.size)])
  before = all_there_is(tab)
  for (target, x, y) in landing_spots(tab) {
    // On the map, a second finger makes it a pinch.
    for is_pinch in [false, true][..if target == css(".air") { 2 } else { 1 }] {
      scroll_to(tab, target, 200.0)
      tab.finger_down(target, x, y)
      if is_pinch { tab.finger_down(target, 400.0, 680.0, finger: 2) }
      tab.finger_move(target, x, y - 150.0)
      expect all_there_is(tab) == before
      if is_pinch { tab.finger_up(finger: 2) }
      tab.finger_up()
      expect all_there_is(tab) == before
    }
  }
}

test "a touch on a hook that's interrupted before it's a drag leaves the rope in hand" {
  tab = move_to_phone(open_tab("/"), 390, 844)
  tap_calmly(tab, hook(37))
  tab.finger_down(hook(49), 10.0, 10.0)
  tab.cancel_touch()
  expect in_hand(tab) == ["37"] and tied(tab) == "12 60"
  tap_calmly(tab, hook(49))
  expect tied(tab) == "12 37 49 60"
}

test "a finger that lands on a hook drags it, even as part of a pinch" {
  tab = move_to_phone(open_tab("/"), 390, 844)
  tab.finger_down(hook(60), 12.0, 12.0)
  tab.finger_down(css(".air"), 400.0, 120.0, finger: 2)
  tab.finger_move(css(".air"), 480.0, 60.0, finger: 2)
  tab.finger_move(hook(49), 12.0, 12.0)
  for finger in [[1, 2], [2, 1]][each(0, 1)] { tab.finger_up(finger: finger) }

  expect tied(tab) == "12 49"
  tap_calmly(tab, "Undo")
  expect tied(tab) == "12 60"
}
