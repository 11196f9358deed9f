// What a player sees and keeps when their save has been damaged.
import test_tabs { BrowserTab, TabStorageArea, css, open_blank_tab, open_tab }
import ./player { go_to, join, open_save, open_valley, pegs_won, save_of, tied }

with test_tabs

fn is_told(tab: BrowserTab) -> Bool {
  tab.is_visible("Some of your saved progress couldn't be read.")
}

const first: Text = `[1,{"lines":[],"pegs":3}]`
const second: Text = `[2,{"lines":[{"from":63,"to":34}],"pegs":2}]`
const with_four_pegs = save_of("2", [first, second, `[3,{"lines":[],"pegs":4}]`])

test "a bad entry costs only its own valley, and the player is told until the next save" {
  tab = open_save(with_four_pegs)
  expect tab.texts(css("h2")) == ["2. Over and Under"] and tied(tab) == "34 63"
  expect pegs_won(tab, [1, 2, 3]) == [3, 2, 0] and is_told(tab)
  join(tab, 29, 47)
  expect not is_told(tab) and tab.is_enabled("Undo")
  tab.reload()
  expect tied(tab) == "29 34 47 63" and pegs_won(tab, [1, 2, 3]) == [3, 2, 0] and not is_told(tab)
  expect tab.stored(:unsent, "laundry.unread") == with_four_pegs
}

test "if the valley last played can't be read, the page opens in the first and keeps the rest" {
  last_played = each("0", "1000", "2.5", `"2"`, "null", "")
  tab = open_save(save_of(last_played, [first, second, `[3,{"lines":[],"pegs":1}]`]))
  expect tab.texts(css("h2")) == ["1. First Wash"]
    and pegs_won(tab, [1, 2, 3]) == [3, 2, 1]
    and is_told(tab)
}

test "if nothing can be read, the game starts afresh and says so" {
  text = each("nonsense", "", "[]", "null")
  tab = open_save(text)
  expect tab.texts(css("h2")) == ["1. First Wash"]
    and pegs_won(tab, [1, 2, 3]) == [0, 0, 0]
    and is_told(tab)
  join(tab, 37, 49)
  expect not is_told(tab) and tab.stored(:unsent, "laundry.unread") == text
}

test "nothing is said if there's no save, or if a saved line only breaks the rules" {
  expect not is_told(open_tab("/"))
  tab = open_valley(1, [(37, 32), (12, 60), (7, 8)])
  expect tied(tab) == "12 60" and not is_told(tab)
}

// Each of the first three valleys has a line up, and its own number of pegs.
const good_entries: List<Text> = [
  `[1,{"lines":[{"from":37,"to":49}],"pegs":3}]`,
  second,
  `[3,{"lines":[{"from":33,"to":43}],"pegs":1}]`,
]

// Each is what's in an entry, and what takes its place. The later ones aren't even JSON.
const kinds_of_damage: List<(Text, Text)> = [
  (`"pegs":`, `"pegs":1`),
  (`"pegs":`, `"pegs":-`),
  (`"pegs":`, `"pegs":0,"pegs":`),
  (`"from":`, `"from":1`),
  (`"to"`, `"ot"`),
  (`"lines"`, `"lanes"`),
  (`,{`, `000,{`),
  (`,{`, `,null,{`),
  (`"pegs"`, `"pegs`),
  (`:[`, `:`),
  (`],`, `,`),
  (`],`, `]]]},`),
]

test "whichever entry is damaged, and however, its valley starts afresh and the rest are kept" {
  set_time_limit(3m)
  at = each(0..good_entries.size)
  (right, wrong) = kinds_of_damage[each(0..kinds_of_damage.size)]
  var damaged = copy good_entries, kept = copy good_entries, kept_pegs: List<Int> = [3, 2, 1]
  damaged[at] = good_entries[at].replace(right, wrong)
  _ = kept.remove(at)
  kept_pegs[at] = 0

  tab = open_save(save_of("2", damaged), area: each(TabStorageArea.unsent, :local))
  expect pegs_won(tab, [1, 2, 3]) == kept_pegs and is_told(tab)
  expect tied(tab) == if at == 1 { "" } else { "34 63" }
  go_to(tab, 4)
  expect tab.stored(:unsent, "laundry") == save_of("4", kept) and not is_told(tab)
}

test "a save that's damaged while a tab is open loses no more, even if the tab didn't hear of it" {
  tab = open_valley(4, [(41, 32)])
  is_heard = each(true, false)
  tab.store(:unsent, "laundry", with_four_pegs, is_heard: is_heard)
  expect is_told(tab) == is_heard
  tab.press_in("Take down Ada's towels", "enter")
  tab.reload()
  expect pegs_won(tab, [1, 2, 3]) == [3, 2, 0] and not is_told(tab)
  expect tab.stored(:unsent, "laundry.unread") == with_four_pegs
}

test "damage to another valley's entry doesn't disturb the one that's being played" {
  tab = open_save(save_of("2", good_entries))
  join(tab, 29, 47)
  text = tab.stored(:unsent, "laundry") else ""
  tab.store(:unsent, "laundry", text.replace(`"pegs":1`, `"pegs":4`))
  expect tied(tab) == "29 34 47 63" and tab.is_enabled("Undo") and is_told(tab)
}

test "a tab that had already read what's been damaged saves it again" {
  tab = open_save(save_of("2", good_entries))
  tab.store(:unsent, "laundry", "nonsense")
  join(tab, 29, 47)
  tab.reload()
  expect tied(tab) == "29 34 47 63" and pegs_won(tab, [1, 2, 3]) == [3, 2, 1]
}

test "two tabs that open on a damaged save keep each other's work, and both stop saying so" {
  (tab, other) = (open_save(with_four_pegs), open_tab("/"))
  expect is_told(tab) and is_told(other)
  join(tab, 29, 47)
  expect not is_told(other)
  join(other, 24, 51)
  expect tied(tab) == "24 29 34 47 51 63" and pegs_won(tab, [1, 2, 3]) == [3, 2, 0]
}

test "the player is still told after a reload, and while the game can't save" {
  tab = open_save(with_four_pegs)
  tab.reload()
  tab.set_storage_full(true)
  join(tab, 29, 47)
  expect tied(tab) == "29 34 47 63" and is_told(tab)
  tab.set_storage_full(false)
  join(tab, 24, 51)
  expect tab.stored(:unsent, "laundry.unread") == with_four_pegs
  expect tied(tab) == "24 29 34 47 51 63"
    and pegs_won(tab, [1, 2, 3]) == [3, 2, 0]
    and not is_told(tab)
}

test "a misspelled name or a repeated number is noticed, and costs no other valley anything" {
  (right, wrong, kept_pegs) = each(
    (`"valleys"`, `"volleys"`, [3, 2, 1]),
    (`"pegs":1`, `"pigs":1`, [3, 2, 0]),
    ("[1,", "[2,", [0, 3, 1]),
    ("[3,", "[2,", [3, 2, 0]),
  )

  tab = open_save(save_of("2", good_entries).replace(right, wrong))
  expect tied(tab) == "34 63" and pegs_won(tab, [1, 2, 3]) == kept_pegs and is_told(tab)
}

test "a misspelled field that an entry can do without costs just that field" {
  entry = `[1001,{"lines":[{"from":20,"to":42,"trinket":"balloon"}],"pegs":2}]`
  (right, wrong, balloons, kept_pegs) =
    each((`"trinket"`, `"trinkit"`, 0, 2), (`"pegs"`, `"pigs"`, 1, 0))
  tab = open_save(save_of("1001", [entry.replace(right, wrong)]))
  expect tied(tab) == "20 42" and tab.count(css(".trinket")) == balloons and is_told(tab)
  expect pegs_won(tab, [1001]) == [kept_pegs]
}

test "an entry that's a deep nest of brackets doesn't hold the page up" {
  tab = open_save(save_of("2", [first, "[".repeat(50_000) + "]".repeat(50_000), second]))
  expect pegs_won(tab, [1, 2, 3]) == [3, 2, 0] and is_told(tab)
}

test "damaged saves don't stop the page, and saved lines that break the rules stay down" {
  tab = open_valley(1, [(37, 32), (12, 60), (32, 60), (7, 8)])
  expect tied(tab) == "12 60"
  tab.store(:unsent, "laundry", each("nonsense", `{"last_played":0}`))
  tab.reload()
  expect tab.texts(css("h2")) == ["1. First Wash"]
}

test "a damaged save from an earlier version doesn't stop the page" {
  tab = open_blank_tab()
  tab.store(:local, "laundry", each("nonsense", `{"last_played":0}`))
  tab.visit("/")
  join(tab, 37, 49)
  tab.reload()
  expect tied(tab) == "12 37 49 60"
}
