import test_tabs { BrowserTab, css }
import ./player {
  great_wash_solution, hook, join, move_to_phone, move_to_screen, open_save, open_valley, play_out,
  save_of, times_below_map,
}
import ./valleys

with test_tabs

// Without any scrolling, and with the map as wide as the page's margins allow.
fn expect_all_on_screen(tab: BrowserTab, loads: Int) {
  expect times_below_map(tab).size == loads
  top = tab.bounding_box(css("main")).y
  for box in tab.bounding_boxes(css(".board, .times dt, .times dd, .advice, .stall, .free")) {
    expect box.x >= 0.0 and box.x + box.width <= 390.0 and box.y + box.height - top <= 844.0
  }

  map = tab.bounding_box(css(".board"))
  expect map.width >= 374.0 and map.height >= 261.0
  expect tab.bounding_boxes(css(".hook")).all(box => box.width >= 24.0 and box.height >= 24.0)
}

test "a phone shows the whole of The Great Wash and its six times at once" {
  set_time_limit(2m)
  tab = move_to_screen(open_valley(8, []), 390, 844, has_touch: each(true, false))
  for (from, to) in great_wash_solution {
    join(tab, from, to)
    expect_all_on_screen(tab, 6)
  }

  expect tab.texts(css(".times dt")) == ["Ada", "Bruno", "Dov", "Elke", "Greta", "Hugo"]
  expect times_below_map(tab) == ["1:15 pm", "4:15 pm", "3:15 pm", "1:45 pm", "12:45 pm", "2:15 pm"]
  play_out(tab)
  expect_all_on_screen(tab, 6)
}

// The made-up valleys all have one story, and number 51 has the longest of their names.
test "the map and the times fit a phone in any valley, even below word of a damaged save" {
  set_time_limit(3m)
  number = each(1, 2, 3, 4, 5, 6, 7, 8, 51, 1001, 1002, 1003, 1004, 1005, 1006, 1007, 1008)
  damaged = save_of("{number}", ["0"])
  tab = move_to_screen(open_save(damaged), 390, 844, has_touch: each(true, false))
  expect tab.count(css(".alert")) == 1 and tab.has_text(css("h2"), valleys.numbered(number).name)
  expect_all_on_screen(tab, valleys.numbered(number).washers().size)
  expect tab.count(css(".free")) == Set.of(valleys.numbered(number).offers).size
}

test "the times follow a line that's only being tried" {
  tab = move_to_phone(open_valley(1, [(12, 60)]), 390, 844)
  expect times_below_map(tab) == ["not out", "not out", "2:00 pm"]
  tab.press_in(hook(32), "enter")
  tab.focus(hook(28))
  expect times_below_map(tab) == ["not out", "1:00 pm", "3:00 pm"]
    and tab.count(css(".times .bad")) == 0
}

test "the row is only shown where the list isn't beside the map" {
  tab = open_valley(1, [])
  tab.resize(959, 800)
  expect times_below_map(tab).size == 3
  tab.resize(960, 800)
  expect times_below_map(tab) == []
}
