// From 320 pixels wide up, with or without touch, the page never slides sideways.
import test_tabs { BrowserTab, css, open_tab }
import ./forecast
import ./player { hook, move_to_phone, move_to_screen, open_knots, take_down_button }
import ./score
import ./solver { all_riggings }
import ./valleys

with test_tabs

test "the whole toolbar is on a narrow phone, and each button is still big enough for a finger" {
  width = each(320, 344, 360)
  tab = move_to_phone(open_tab("/"), width, 640)
  expect not tab.overflows_horizontally(css("html"))
  for label in ["Undo", "Redo", "Start over", "Hint", "Valleys", "How to play"] {
    box = tab.bounding_box(label)
    expect box.x >= 0.0 and box.x + box.width <= F64(width)
    expect box.width >= 44.0 and box.height >= 44.0
  }
}

// A button that's cut off by its panel, or has its words cut off, wouldn't widen the page.
fn expect_to_fit(tab: BrowserTab, width: Int) {
  expect not tab.overflows_horizontally(
    css("html, .panel:not(.list-panel), dialog, nav, nav button, .controls button")
  )
  expect tab.bounding_boxes(css("button"))
    .all(box => box.x >= 0.0 and box.x + box.width <= F64(width))
}

test "nothing is wider than the screen at any stage of a game, with or without touch" {
  set_time_limit(5m)

  // A scroll bar leaves 305 pixels of a window that's 320 wide.
  (number, width, has_touch) = each(
    (1003, 320, true),
    (8, 320, true),
    (1008, 305, false),
    (1004, 344, true),
    (51, 360, true),
    (1005, 375, true),
    (1006, 640, true),
    (1007, 960, true),
    (8, 960, false),
  )

  valley = valleys.numbered(number)
  rigging = all_riggings(valley).max_by(it => score.pegs_for(valley, forecast.forecast(it.lines)))
    else panic("each valley can be strung")

  tab = move_to_screen(open_knots(number, rigging.knots()), width, 640, has_touch: has_touch)
  var presses: List<Text> = [
    "Valleys", "Close", "How to play", "Back to the washing", "Start the afternoon", "Pause",
    "Skip to sunset", "Restring", hook(rigging.lines[0].from.at.height), "Hint", "Start over",
  ]

  // Taking a line down frees one of the two, so the stall has that and Take it off.
  if valley.offers.size == 2 {
    bent = rigging.lines.filter(line => line.trinket is not none).map(line => line.owner())
    presses += ["Undo", take_down_button(bent[0]), css(".grip")]
  }

  for target in presses {
    tab.press_in(target, "enter")
    expect_to_fit(tab, width)
  }
}
