import test_tabs { css, open_tab }
import ./player {
  fair_one_solved, free, hook, in_hand, offers, open_knots, take_down_button, tied, tied_on,
}
import ./valley { Knots }

with test_tabs

test "Backspace takes down the line in hand, and does nothing with none" {
  tab = open_tab("/")
  tab.press("backspace")
  expect tied(tab) == "12 60" and tab.is_disabled("Undo")
  tab.press_in(hook(12), "enter")
  tab.press("backspace")
  expect offers(tab) == ["cleo: Put back 12–60"]
}

test "Backspace takes off the stone in hand, and leaves its line up" {
  tab = open_knots(1005, [Knots { from: 31, to: 38, trinket: :stone }])
  tab.press_in("The stone on Cleo's line", "enter")
  tab.press("backspace")
  expect free(tab) == ["2 stones"] and tied_on(tab) == [] and tied(tab) == "31 38"
}

test "in Valley number, Backspace erases a digit and takes nothing down" {
  tab = open_tab("/")
  tab.press_in(hook(12), "enter")
  tab.press_in("Valleys", "enter")
  tab.type("Valley number", "123")
  tab.press("backspace")
  expect tab.value("Valley number") == "12"
  tab.press_in("Close", "enter")
  expect tied(tab) == "12 60" and in_hand(tab) == ["12"]
}

test "How to play names both keys" {
  tab = open_tab("/")
  tab.press_in("How to play", "enter")
  expect tab.texts(css(".help kbd")).has("Delete") and tab.texts(css(".help kbd")).has("Backspace")
}

// Taking off Ada's balloon is refused, since her line would then touch Fritz's.
test "whatever is in hand, Backspace leaves the page and the save just as Delete does" {
  set_time_limit(2m)
  picks: List<Text> = match each(0..7) {
    0 => []
    1 => [hook(41)]
    2 => [hook(53)]
    3 => [hook(30)]
    4 => [hook(20), hook(22)]
    5 => ["The balloon on Ada's line"]
    else => [take_down_button(:ada), "Balloon"]
  }

  var outcomes = List<(Text, Text?)>()
  for key in ["delete", "backspace"] {
    tab = fair_one_solved()
    for target in picks { tab.press_in(target, "enter") }

    tab.press(key)
    outcomes.push((tab.screen(), tab.stored(:unsent, "laundry")))
    tab.close()
  }

  expect outcomes[0] == outcomes[1]
}
