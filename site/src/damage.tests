// What a player sees and keeps when their save has been damaged.
import test_tabs { BrowserTab, TabStorageArea, css, open_tab }
import ./player { join, open_save, open_valley, tied }
import ./valleys

with test_tabs

fn is_told(tab: BrowserTab) -> Bool {
  tab.is_visible("Some of your saved progress couldn't be read.")
}

// The pegs that Valleys shows for the first three.
fn pegs(tab: BrowserTab) -> List<Int> {
  tab.press_in("Valleys", "enter")
  counts = valleys.all[..3].map(valley => tab.count(css("[aria-label='{valley.name}'] .earned")))
  tab.press_in("Close", "enter")
  counts
}

fn save_of(last_played: Str, entries: [Text]) -> Text {
  "\{\"last_played\":{last_played},\"valleys\":[{entries.join(",")}]}"
}

const first: Text = `[1,{"lines":[],"pegs":3}]`
const second: Text = `[2,{"lines":[{"from":63,"to":34}],"pegs":2}]`
const with_four_pegs = save_of("2", [first, second, `[3,{"lines":[],"pegs":4}]`])

test "a bad entry costs only its own valley, and the player is told until the next save" {
  tab = open_save(with_four_pegs)
  expect tab.texts(css("h2")) == ["2. Over and Under"] and tied(tab) == "34 63"
  expect pegs(tab) == [3, 2, 0] and is_told(tab)
  join(tab, 29, 47)
  expect not is_told(tab) and tab.is_enabled("Undo")
  tab.reload()
  expect tied(tab) == "29 34 47 63" and pegs(tab) == [3, 2, 0] and not is_told(tab)
  expect tab.stored(:unsent, "laundry.unread") == with_four_pegs
}

test "if the valley last played can't be read, the page opens in the first and keeps the rest" {
  last_played = each("0", "1000", "2.5", `"2"`, "null", "")
  tab = open_save(save_of(last_played, [first, second, `[3,{"lines":[],"pegs":1}]`]))
  expect tab.texts(css("h2")) == ["1. First Wash"] and pegs(tab) == [3, 2, 1] and is_told(tab)
}

test "if nothing can be read, the game starts afresh and says so" {
  text = each("nonsense", "", "[]", "null")
  tab = open_save(text)
  expect tab.texts(css("h2")) == ["1. First Wash"] and pegs(tab) == [0, 0, 0] and is_told(tab)
  join(tab, 37, 49)
  expect not is_told(tab) and tab.stored(:unsent, "laundry.unread") == text
}

test "nothing is said if there's no save, or if a saved line only breaks the rules" {
  expect not is_told(open_tab("/"))
  tab = open_valley(1, [(37, 32), (12, 60), (7, 8)])
  expect tied(tab) == "12 60" and not is_told(tab)
}
