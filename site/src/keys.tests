import test_tabs { css, open_tab }
import ./last_lines { offers }
import ./player { free, hook, open_knots, tied, tied_on }
import ./valley { Knots }

with test_tabs

test "Backspace takes down the line in hand, and does nothing with none" {
  tab = open_tab("/")
  tab.press("backspace")
  expect tied(tab) == "12 60" and tab.is_disabled("Undo")
  tab.press_in(hook(12), "enter")
  tab.press("backspace")
  expect offers(tab) == ["cleo: Put back 12–60"]
}

test "Backspace takes off the stone in hand, and leaves its line up" {
  tab = open_knots(1005, [Knots { from: 31, to: 38, trinket: :stone }])
  tab.press_in("The stone on Cleo's line", "enter")
  tab.press("backspace")
  expect free(tab) == ["2 stones"] and tied_on(tab) == [] and tied(tab) == "31 38"
}

test "in Valley number, Backspace erases a digit and takes nothing down" {
  tab = open_tab("/")
  tab.press_in(hook(12), "enter")
  tab.press_in("Valleys", "enter")
  tab.type("Valley number", "123")
  tab.press("backspace")
  expect tab.value("Valley number") == "12"
  tab.press_in("Close", "enter")
  expect tied(tab) == "12 60" and tab.texts(css("[aria-pressed=true]")) == ["12"]
}

test "How to play names both keys" {
  tab = open_tab("/")
  tab.press_in("How to play", "enter")
  expect tab.texts(css(".help kbd")).has("Delete") and tab.texts(css(".help kbd")).has("Backspace")
}
