import test_tabs { css, open_tab }
import ./player { hook, join, move_to_phone, open_knots, tied }
import ./valley { Knots }

with test_tabs

// Bruno's line crosses Ada's at 30.6 m to 42.7 m, and then Cleo's at 28.5 m to 21.5 m.
test "the side view shows the last line tied, with each line that crosses it" {
  tab = open_tab("/")
  join(tab, 37, 49)
  join(tab, 32, 28)
  expect tab.texts(css("figcaption")) == ["Bruno's line from the side, 50 m long"]
  expect tab.attribute(css(".profile svg"), "aria-label")
    == "It passes 12 m under Ada's and 7 m over Cleo's."
  expect tab.texts(css(".profile .end")) == ["32 m", "28 m"]
  expect tab.texts(css(".other text")) == ["43", "Ada", "22", "Cleo"]

  // Ada's is 35% of the way along, and is the highest thing in the drawing.
  expect tab.attribute(css(".other.under circle"), "cx") == "182.1"
  expect tab.attribute(css(".other.under circle"), "cy") == "31.6"
  expect tab.attribute(css(".cord"), "d") == "M 44 70.3 L 436 84.9"
}

test "the side view follows the hook that has the focus, and keeps the map's left on its left" {
  tab = open_tab("/")
  join(tab, 37, 49)
  join(tab, 32, 28)
  tab.focus(hook(60))
  expect tab.texts(css("figcaption")) == ["Cleo's line from the side, 73 m long"]
  expect tab.texts(css(".profile .end")) == ["60 m", "12 m"]
  expect tab.attribute(css(".other.under circle"), "cx") == "358.2"
}

test "there's no side view while no line is up" {
  tab = open_tab("/")
  expect tab.count(css(".profile")) == 1
  tab.click("Take down Cleo's white sheets")
  expect tab.count(css(".profile")) == 0
}

// Ada's line is at 23.46 m where Elke's is at 27.97 m, and its middle is at 16.5 m.
test "the side view shows a line's bend, and the true heights of bent lines" {
  tab = open_knots(1002, [Knots { from: 35, to: 27 }, Knots { from: 14, to: 39, trinket: :stone }])
  expect tab.texts(css("figcaption"))
    == ["Ada's line from the side, 47 m long, with a stone at 16.5 m"]
  expect tab.attribute(css(".profile svg"), "aria-label") == "It passes 5 m under Elke's."

  // The drawing goes from 13 m at 112 up to 40 m at 28.
  expect tab.attribute(css(".cord"), "d") == "M 44 31.1 L 240 101.1 L 436 108.9"
  tab.focus(hook(35))
  expect tab.texts(css(".other.over text")) == ["23", "Ada"]
}

// These are three fifths of the way along Cleo's rope, and a fifth of the way along Ada's.
test "the side view shows the rope that's pointed at or tapped, and no line changes" {
  set_time_limit(2m)
  has_touch = each(false, true)
  tab = if has_touch { move_to_phone(open_tab("/"), 390, 844) } else { open_tab("/") }
  join(tab, 37, 49)
  join(tab, 32, 28)
  expect tab.has_text(css(".profile"), "Bruno's line from the side")
  save = tab.stored(:unsent, "laundry")
  for (x, y, caption) in [
    (434.0, 210.0, "Cleo's line from the side, 73 m long"),
    (630.0, 462.0, "Ada's line from the side, 65 m long"),
  ] {
    if has_touch {
      tab.finger_down(css(".air"), x, y)
      tab.finger_up()
    } else {
      tab.point_at(css(".air"), x, y)
    }

    expect tab.texts(css(".profile figcaption")) == [caption]
    expect tied(tab) == "12 28 32 37 49 60" and tab.stored(:unsent, "laundry") == save
  }
}
