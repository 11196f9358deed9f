import test_tabs { css, open_blank_tab, open_tab }
import ./player { holds_nothing, hook, join, open_knots, pegs_won, play_out, stacked_valley, tied }
import ./valley { Knots, Trinket }

with test_tabs

test "each valley keeps its own lines, and a reload comes back to the same one" {
  tab = stacked_valley()
  tab.click("Valleys")
  tab.click("Over and Under")
  expect tied(tab) == ""
  join(tab, 63, 34)
  tab.reload()
  expect tab.texts(css("h2")) == ["2. Over and Under"] and tied(tab) == "34 63"
  tab.click("Valleys")
  tab.click("First Wash")
  expect tied(tab) == "12 28 32 37 49 60"
}

test "a reload stays in its own tab's valley, and a new tab starts in the one last chosen" {
  first = stacked_valley()
  second = open_tab("/")
  second.click("Valleys")
  second.click("Over and Under")
  first.reload()
  expect first.texts(css("h2")) == ["1. First Wash"] and tied(first) == "12 28 32 37 49 60"
  second.reload()
  expect second.texts(css("h2")) == ["2. Over and Under"]
  expect open_tab("/").texts(css("h2")) == ["2. Over and Under"]
}

test "choosing the valley that's showing counts as the last choice, and disturbs nothing" {
  (tab, other) = (open_tab("/"), open_tab("/"))
  join(tab, 37, 49)
  other.click("Valleys")
  other.click("Over and Under")
  tab.click("Valleys")
  tab.click("First Wash")
  expect tab.is_enabled("Undo") and open_tab("/").texts(css("h2")) == ["1. First Wash"]
}

test "pegs are earned at sunset, and a worse afternoon doesn't lose them" {
  tab = stacked_valley()
  expect pegs_won(tab, [1]) == [0]
  join(tab, 28, 52)
  play_out(tab)
  expect pegs_won(tab, [1]) == [3]
  join(tab, 52, 28)
  play_out(tab)
  tab.reload()
  expect pegs_won(tab, [1]) == [3]
}

test "a good afternoon leads on to the next valley, at noon and with nothing earned" {
  tab = stacked_valley()
  play_out(tab)
  tab.click("Next valley")
  expect tab.texts(css("h2")) == ["2. Over and Under"] and tab.count(css("time")) == 0
  expect pegs_won(tab, [1]) == [2]
}

test "going to another valley drops the rope that's in hand" {
  tab = open_tab("/")
  tab.click(hook(37))
  tab.click("Valleys")
  tab.click("Over and Under")
  expect tab.count(css(".hook.open, .hook.shut")) == 0
}

test "a change in another tab shows here, and ends this tab's afternoon" {
  tab = stacked_valley()
  other = open_tab("/")
  tab.click("Start the afternoon")
  other.click("Take down Bruno's towels")
  expect tied(tab) == "12 37 49 60" and tab.count(css("time")) == 0
}

test "a saved line with something that can't be spared stays down, with no message" {
  (number, trinket, up) =
    each((1001, Trinket.balloon, "20 42"), (1001, Trinket.stone, "20 42"), (4, Trinket.balloon, ""))
  tab = open_knots(number, [
    Knots { from: 20, to: 42, trinket: :balloon },
    Knots { from: 56, to: 30, trinket },
  ])

  expect tied(tab) == up and tab.count(css(".alert")) == 0
}

test "the game goes on when nothing can be saved" {
  tab = open_tab("/")
  tab.set_storage_full(true)
  join(tab, 37, 49)
  join(tab, 32, 28)
  expect tied(tab) == "12 28 32 37 49 60"
}

test "an afternoon that's left a minute before sunset earns nothing" {
  tab = stacked_valley()
  tab.click("Start the afternoon")
  tab.type("Time of day", "299")
  tab.click("Restring")
  expect pegs_won(tab, [1]) == [0]
}

// The first valley has three pegs, and the second has Cleo's line up.
const old_save =
  `{"last_played":2,"valleys":[[1,{"lines":[],"pegs":3}],[2,{"lines":[{"from":63,"to":34}]}]]}`

test "what an earlier version saved is carried on, and is left for it as it was" {
  tab = open_blank_tab()
  tab.store(:local, "laundry", old_save)
  tab.visit("/")
  expect tab.texts(css("h2")) == ["2. Over and Under"] and tied(tab) == "34 63"
  join(tab, 29, 47)
  tab.reload()
  expect tied(tab) == "29 34 47 63" and pegs_won(tab, [1]) == [3]
  expect tab.stored(:local, "laundry") == old_save
}

test "until this version has saved, it follows an earlier one that's still open in another tab" {
  tab = open_tab("/")
  tab.click(hook(37))
  tab.store(:local, "laundry", old_save)
  expect tied(tab) == "" and holds_nothing(tab)
  join(tab, 37, 49)
  tab.reload()
  expect pegs_won(tab, [1]) == [3]
}
