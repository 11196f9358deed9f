// A tap on a button does what that button said, at any size and scroll.
import test_tabs { BrowserTab, css }
import ./last_lines { offers }
import ./player { move_to_phone, open_valley, scroll_to, take_down, tap_calmly }
import ./valley { Neighbor }

with test_tabs

// The Great Wash's lines, in the order that they're hung.
const six_lines: List<(Neighbor, Int, Int)> = [
  (:bruno, 25, 24),
  (:greta, 26, 47),
  (:elke, 34, 35),
  (:ada, 49, 45),
  (:dov, 36, 62),
  (:hugo, 58, 15),
]

fn great_wash_on_phone(width: Int, height: Int) -> BrowserTab {
  move_to_phone(open_valley(8, six_lines.map(((_, from, to)) => (from, to))), width, height)
}

fn name_of(owner: Neighbor) -> Text { css(".load[data-owner={owner.name}] strong") }

fn scroll_into_side_view(tab: BrowserTab, shown: Neighbor) {
  scroll_to(tab, css(".profile svg"), -20.0)
  expect tab.has_text(css(".profile"), "{shown.label}'s line from the side")
}

test "each Take down takes its own line, whichever is in a side view that's partly off the top" {
  set_time_limit(5m)
  (width, height) = each((390, 664), (375, 667))
  (shown, _, _) = six_lines[each(0..six_lines.size)]
  tab = great_wash_on_phone(width, height)
  for (owner, from, to) in six_lines {
    tap_calmly(tab, name_of(shown))
    scroll_into_side_view(tab, shown)
    tap_calmly(tab, take_down(owner))
    expect offers(tab) == ["{owner.name}: Put back {from}–{to}"] and tab.count(css(".rope")) == 5
    tab.press("ctrl+z")
  }
}

test "so does Put back" {
  tab = great_wash_on_phone(390, 664)
  for target in [take_down(:bruno), take_down(:dov), name_of(:greta)] { tap_calmly(tab, target) }

  scroll_into_side_view(tab, :greta)
  tap_calmly(tab, "Put back 36–62")
  expect offers(tab) == ["bruno: Put back 25–24"] and tab.count(css(".rope[data-owner=dov]")) == 1
}
