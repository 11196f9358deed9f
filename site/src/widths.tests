// From 320 pixels wide up, with or without touch, the page never slides sideways.
import test_tabs { css, open_tab }
import ./player { move_to_phone }

with test_tabs

test "the whole toolbar is on a narrow phone, and each button is still big enough for a finger" {
  width = each(320, 344, 360)
  tab = move_to_phone(open_tab("/"), width, 640)
  expect not tab.overflows_horizontally(css("html"))
  for label in ["Undo", "Redo", "Start over", "Hint", "Valleys", "How to play"] {
    box = tab.bounding_box(label)
    expect box.x >= 0.0 and box.x + box.width <= F64(width)
    expect box.width >= 44.0 and box.height >= 44.0
  }
}
