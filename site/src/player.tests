// What a player does and sees, for the page's tests.
import json
import test_tabs { BrowserTab, TabStorageArea, css, open_blank_tab, open_tab, wait }
import ./valley { Knots, Neighbor, Trinket }
import ./valleys

// Opening the page.

// Opens a new tab on this save. It takes another to store it, since a blank tab can't.
pub fn open_save(text: Str, area: TabStorageArea = :unsent) -> BrowserTab {
  earlier = open_tab("/")
  earlier.store(area, "laundry", text)
  earlier.close()
  tab = open_tab("/")
  tab.set_frame_rate(4)
  tab
}

// The text of a save. Its parts are text too, so that a test can damage them.
pub fn save_of(last_played: Str, entries: [Text]) -> Text {
  "\{\"last_played\":{last_played},\"valleys\":[{entries.join(",")}]}"
}

// Opens the page in a valley that hasn't been played, so that it has its opening lines.
pub fn open_unplayed(number: Int) -> BrowserTab { open_save("\{\"last_played\":{number}}") }

// Opens the page as though these lines had been left up. Each is the heights of its two hooks.
pub fn open_valley(number: Int, lines: [(Int, Int)]) -> BrowserTab {
  open_knots(number, lines.map(((from, to)) => Knots { from, to }))
}

// The same, for lines that may hold a balloon or a stone.
pub fn open_knots(number: Int, lines: List<Knots>) -> BrowserTab {
  open_save(save_of("{number}", ["[{number},\{\"lines\":{json.encode(lines)}}]"]))
}

// The first valley, with Ada's line over Bruno's and Bruno's over Cleo's. They're dry at 12:45,
// 1:45 and 3:45.
pub fn stacked_valley() -> BrowserTab { open_valley(1, [(12, 60), (37, 49), (32, 28)]) }

pub fn fair_one_solved() -> BrowserTab {
  open_knots(1001, [
    Knots { from: 20, to: 43 },
    Knots { from: 56, to: 32 },
    Knots { from: 22, to: 53 },
    Knots { from: 41, to: 42, trinket: :balloon },
  ])
}

// The Great Wash's lines for three pegs.
pub const great_wash_solution: List<(Int, Int)> = [
  (25, 24), (26, 47), (34, 35), (49, 45), (36, 62), (58, 15),
]

// Closes the tab, and opens its game again on a touch screen of this size.
pub fn move_to_phone(tab: BrowserTab, width: Int, height: Int) -> BrowserTab {
  tab.close()
  phone = open_blank_tab()
  phone.add_touch_screen()
  phone.resize(width, height)
  phone.visit("/")
  phone.set_frame_rate(4)
  phone
}

// The same, for a test that tries screens both with and without touch.
pub fn move_to_screen(tab: BrowserTab, width: Int, height: Int, has_touch: Bool) -> BrowserTab {
  if has_touch { return move_to_phone(tab, width, height) }
  tab.resize(width, height)
  tab
}

// Buttons to press.

// No two hooks in a valley have the same height.
pub fn hook(height: Int) -> Text { css(".hook", text: "{height}") }

pub fn take_down_button(owner: Neighbor) -> Text { css(".load[data-owner={owner.name}] > button") }

pub fn put_back_button(owner: Neighbor) -> Text { css(".load[data-owner={owner.name}] .put-back") }

// What a player does.

pub fn join(tab: BrowserTab, from: Int, to: Int) {
  tab.click(hook(from))
  tab.click(hook(to))
}

pub fn play_out(tab: BrowserTab) {
  tab.click("Start the afternoon")
  tab.click("Skip to sunset")
}

// Chooses a valley by keyboard.
pub fn go_to(tab: BrowserTab, number: Int) {
  tab.press_in("Valleys", "enter")
  if has_card(number) {
    tab.press_in(valleys.numbered(number).name, "enter")
  } else {
    tab.type("Valley number", "{number}")
    tab.press_in("Explore", "enter")
  }
}

fn has_card(number: Int) -> Bool { number < valleys.first_wild or number >= valleys.first_fair }

// Scrolls until the target's top is this far down the screen, or the page will go no further.
pub fn scroll_to(tab: BrowserTab, target: Str, top: F64) {
  tab.scroll_by(css("main"), 0.0, tab.bounding_box(target).y - top)
}

// Scrolling can bring the next button to the last one's spot, where a quick tap is a double one.
pub fn tap_calmly(tab: BrowserTab, target: Str) {
  wait(1s)
  tab.tap(target)
}

// What a player sees.

pub fn advice(tab: BrowserTab) -> Text { tab.texts(css(".advice")).join(" ") }

// The words on the button of whatever is in hand. A tied balloon or stone has none, and gives "".
pub fn in_hand(tab: BrowserTab) -> List<Text> { tab.texts(css("[aria-pressed=true]")) }

// Nothing is picked, and the map shows no sign of anything that was.
pub fn holds_nothing(tab: BrowserTab) -> Bool {
  in_hand(tab) == [] and tab.count(css(".willing, .in-hand")) == 0
}

// The heights of the hooks that hold a line.
pub fn tied(tab: BrowserTab) -> Text { tab.texts(css(".hook.tied")).sorted().join(" ") }

pub fn rope(tab: BrowserTab, owner: Str) -> Text? {
  tab.attribute(css(".rope[data-owner={owner}]"), "d")
}

// What's tied to each line on the map, such as "ada balloon".
pub fn tied_on(tab: BrowserTab) -> List<Text> {
  var found = List<Text>()
  for owner in Neighbor.all {
    for kind in Trinket.all {
      if tab.count(css(".trinket.{kind.name}[data-owner={owner.name}]")) > 0 {
        found.push("{owner.name} {kind.name}")
      }
    }
  }

  found
}

pub fn free(tab: BrowserTab) -> List<Text> { tab.texts(css(".stall .free")) }

// What each row of the washing list says, cut down to its time if it has one.
pub fn times(tab: BrowserTab) -> List<Text> {
  tab.texts(css(".outlook")).map(it => it.cut_text("dry at ").1 else it)
}

// The row of times that a narrow screen has.
pub fn times_below_map(tab: BrowserTab) -> List<Text> { tab.texts(css(".times dd")) }

// What the rows offer, from the top, as in "bruno: Put back 32–28".
pub fn offers(tab: BrowserTab) -> List<Text> {
  Neighbor.all.flat_map(
    owner => tab.texts(put_back_button(owner)).map(label => "{owner.name}: {label}")
  )
}

pub fn pegs_on_course(tab: BrowserTab) -> Int { tab.count(css(".goals .met")) }

// The pegs that Valleys shows for each of these. It expects every other valley to have none.
pub fn pegs_won(tab: BrowserTab, numbers: [Int]) -> List<Int> {
  tab.press_in("Valleys", "enter")
  counts = numbers.map(number => {
    label = if has_card(number) { valleys.numbered(number).name } else { "Valley {number}" }
    tab.count(css("[aria-label='{label}'] .earned"))
  })

  expect tab.count(css(".atlas .earned")) == counts.sum()
  tab.press_in("Close", "enter")
  counts
}
