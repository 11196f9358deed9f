// Scrolling or zooming alone never changes a line, what's in hand or a refusal.
import test_tabs { BrowserTab, css, open_tab }
import ./player {
  advice, hook, move_to_phone, scroll_to, take_down, tap_calmly, tied, tied_on, times,
}

with test_tabs

// A finger goes up or down the grass at the map's right, until the whole target is on the screen.
fn swipe_to(tab: BrowserTab, target: Str, screen_height: Int) {
  for _ in 0..8 {
    box = tab.bounding_box(target)
    if box.y >= 0.0 and box.y + box.height <= F64(screen_height) { return }
    map = tab.bounding_box(css(".air"))
    middle = (max(map.y, 0.0) + min(map.y + map.height, F64(screen_height))) / 2.0

    // A step on the map itself would scroll its middle into view.
    (x, y) = (map.x + map.width * 0.96, middle - tab.bounding_box(css("main")).y)
    tab.finger_down(css("main"), x, y)
    tab.finger_move(css("main"), x, if box.y < 0.0 { y + 100.0 } else { y - 100.0 })
    tab.finger_up()
  }

  panic("swiping didn't bring it into view")
}

fn in_hand(tab: BrowserTab) -> List<Text> { tab.texts(css("[aria-pressed=true]")) }

test "a rope outlasts a swipe to its other hook, and a tap on the grass still lets go" {
  set_time_limit(2m)
  (width, height) = each((844, 390), (667, 375))
  tab = move_to_phone(open_tab("/"), width, height)
  tap_calmly(tab, hook(28))
  swipe_to(tab, hook(32), height)
  tap_calmly(tab, hook(32))
  expect tied(tab) == "28 32" and times(tab)[2] == "2:00 pm"

  tap_calmly(tab, "Start over")
  tap_calmly(tab, hook(28))
  tab.finger_down(css(".air"), 500.0, 100.0)
  tab.finger_up()
  expect in_hand(tab) == [] and tied(tab) == "12 60"
}

test "a refusal outlasts a swipe to read it" {
  set_time_limit(2m)
  tab = move_to_phone(open_tab("/"), 844, 390)
  tap_calmly(tab, hook(37))
  tap_calmly(tab, hook(32))
  swipe_to(tab, css(".advice"), 390)
  expect advice(tab) == "Too short: Ada's white shirts need 45 m, and this is 41 m."
  expect in_hand(tab) == ["37"]
  swipe_to(tab, hook(49), 390)
  tap_calmly(tab, hook(49))
  expect player.rope(tab, "ada") == "M 750 510 L 150 270" and in_hand(tab) == []
}

test "a balloon outlasts a swipe from the stall to a line" {
  set_time_limit(2m)
  tab = move_to_phone(player.open_save(`{"last_played":1001}`), 844, 390)
  tap_calmly(tab, take_down(:elke))
  scroll_to(tab, "Balloon", 330.0)
  tap_calmly(tab, "Balloon")
  expect tab.bounding_box(hook(20)).y < 0.0
  swipe_to(tab, hook(20), 390)
  tap_calmly(tab, hook(20))
  expect tied_on(tab) == ["cleo balloon"]
  expect times(tab) == ["2:30 pm", "1:30 pm", "In the basket", "3:30 pm"]
}
