import test_tabs { css, open_tab }
import ./player { join, stacked_valley }

with test_tabs

test "the goals give the valley's times, and none is met until everything is out" {
  tab = open_tab("/")
  expect tab.texts(css(".goals li")) == [
    "All dry by sunset at 5:00 pm",
    "And no whites turned pink",
    "And all in by 2:00 pm, the best there is",
  ]
  expect tab.count(css(".met")) == 0
}

test "a slow afternoon earns two pegs, and restringing it earns the third" {
  tab = stacked_valley()
  expect tab.count(css(".met")) == 2
  tab.click("Start the afternoon")
  expect tab.count(css(".verdict")) == 0
  tab.click("Skip to sunset")
  expect tab.is_visible("A good drying day") and tab.count(css(".verdict .earned")) == 2

  join(tab, 28, 52)
  tab.click("Start the afternoon")
  tab.click("Skip to sunset")
  expect tab.is_visible("A perfect wash day") and tab.count(css(".verdict .earned")) == 3
}
