import test_tabs { css, open_tab }
import ./player { hook, join }

with test_tabs

// Bruno's line crosses Ada's at 30.6 m to 42.7 m, and then Cleo's at 28.5 m to 21.5 m.
test "the side view shows the last line tied, with each line that crosses it" {
  tab = open_tab("/")
  join(tab, 37, 49)
  join(tab, 32, 28)
  expect tab.texts(css("figcaption")) == ["Bruno's line from the side, 50 m long"]
  expect tab.attribute(css(".profile svg"), "aria-label")
    == "It passes 12 m under Ada's and 7 m over Cleo's."
  expect tab.texts(css(".profile .end")) == ["32 m", "28 m"]
  expect tab.texts(css(".other text")) == ["43", "Ada", "22", "Cleo"]

  // Ada's is 35% of the way along, and is the highest thing in the drawing.
  expect tab.attribute(css(".other.under circle"), "cx") == "182.1"
  expect tab.attribute(css(".other.under circle"), "cy") == "31.6"
  expect tab.attribute(css(".cord"), "d") == "M 44 70.3 L 436 84.9"
}

test "the side view follows the hook that has the focus, and keeps the map's left on its left" {
  tab = open_tab("/")
  join(tab, 37, 49)
  join(tab, 32, 28)
  tab.focus(hook(60))
  expect tab.texts(css("figcaption")) == ["Cleo's line from the side, 73 m long"]
  expect tab.texts(css(".profile .end")) == ["60 m", "12 m"]
  expect tab.attribute(css(".other.under circle"), "cx") == "358.2"
}

test "there's no side view while no line is up" {
  tab = open_tab("/")
  expect tab.count(css(".profile")) == 1
  tab.click("Take down Cleo's white sheets")
  expect tab.count(css(".profile")) == 0
}
