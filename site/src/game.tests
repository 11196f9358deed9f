import test_tabs { open_tab }
import ./player { holds_nothing, hook, join, stacked_valley, tied }

with test_tabs

test "each change can be undone and redone, by the buttons or the keys" {
  tab = stacked_valley()
  expect tab.is_disabled("Undo")
  tab.click("Take down Ada's white shirts")
  tab.click("Start over")
  expect tied(tab) == "12 60" and tab.is_disabled("Start over")
  tab.click("Undo")
  expect tied(tab) == "12 28 32 60"
  tab.press("ctrl+z")
  expect tied(tab) == "12 28 32 37 49 60" and tab.is_disabled("Undo")
  tab.press("ctrl+shift+z")
  tab.click("Redo")
  expect tied(tab) == "12 60"
}

test "tying a line where it already is leaves nothing to undo" {
  tab = stacked_valley()
  join(tab, 37, 49)
  expect tab.is_disabled("Undo") and holds_nothing(tab)
}

test "Undo doesn't reach into another valley, or erase another tab's work" {
  tab = stacked_valley()
  tab.click("Take down Ada's white shirts")
  if each(true, false) {
    tab.click("Valleys")
    tab.click("The Knot")
  } else {
    open_tab("/").click("Take down Bruno's towels")
  }

  expect tab.is_disabled("Undo")
}

test "Delete takes down the line that's in hand" {
  tab = stacked_valley()
  tab.press("delete")
  expect tied(tab) == "12 28 32 37 49 60"
  tab.click(hook(49))
  tab.press("delete")
  expect tied(tab) == "12 28 32 60"
}

test "Start over can still be undone after another tab has gone to a different valley" {
  tab = stacked_valley()
  other = open_tab("/")
  tab.click("Start over")
  other.click("Valleys")
  other.click("The Knot")
  tab.click("Undo")
  expect tied(tab) == "12 28 32 37 49 60"
}
