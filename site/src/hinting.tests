// Hints as the page words them and points them out. hints.tests follows them from many more starts.
import test_tabs { BrowserTab, css }
import ./player { advice, hook, join, open_knots, open_unplayed, open_valley, tied, tied_on, times }
import ./valley { Knots }

with test_tabs

test "a hint shows one line, and stays until the lines change" {
  tab = open_valley(2, [(63, 34), (29, 47)])
  tab.click("Hint")
  expect advice(tab) == "Try a line from Elke's hook at 24 m to Cleo's hook at 51 m."
  expect tab.attribute(css(".hinted"), "d") == "M 840 410 L 230 190"
  tab.click(hook(24))
  expect tab.count(css(".hinted")) == 1
  tab.click(hook(51))
  expect tab.count(css(".hinted")) == 0
  tab.click("Hint")
  expect advice(tab) == "These lines can't be bettered. Start the afternoon!"
}

test "a hint can be to take down a line that's in the way" {
  tab = open_valley(1, [(37, 60), (32, 52), (12, 49)])
  tab.click("Hint")
  expect advice(tab) == "Try taking down Ada's line."
  expect tab.attribute(css(".hinted"), "d") == "M 750 510 L 210 210"
}

// Reads a hint, and does as it says.
fn obey(tab: BrowserTab, hint: Str) {
  words = hint.split(' ').list()
  numbers = words.filter_map(word => word.to_int())
  owners = words
    .filter_map(word => word.strip_suffix(".") else word)
    .filter_map(word => word.strip_suffix("'s"))
  if hint.starts_with("Try a line") { return join(tab, numbers[0], numbers[1]) }
  if hint.starts_with("Try taking down") {
    return tab.click(css(".load[data-owner={owners[0].lower_ascii()}] button"))
  }

  tab.click(
    if words[1] == "tying" {
      css("#free-{words[3]}")
    } else {
      "The {words[3]} on {owners[0]}'s line"
    }
  )
  if words[1] == "taking" { return tab.click("Take it off") }
  tab.click(
    css(
      ".hook[aria-label^=\"{owners[owners.size - 1]}\"][aria-description^=\"Holds {owners[owners.size - 1]}\"]"
    )
  )
}

test "following the hints in Fair 1 leads to its only way to three pegs" {
  tab = open_unplayed(1001)
  for _ in 0..10 {
    tab.click("Hint")
    if not advice(tab).starts_with("Try") { break }
    obey(tab, advice(tab))
  }

  expect advice(tab) == "These lines can't be bettered. Start the afternoon!"
  expect tied_on(tab) == ["ada balloon"] and tied(tab) == "20 22 32 41 42 43 53 56"
  expect times(tab) == ["1:00 pm", "3:00 pm", "1:30 pm", "3:00 pm"]
}

test "hints tell of tying, moving and taking off, and point out the lines" {
  (adas, elkes) = (Knots { from: 41, to: 42 }, Knots { from: 56, to: 32, trinket: :balloon })
  cleos = Knots { from: 20, to: 43 }
  (lines, said, after) = match each(0..3) {
    0 => ([cleos, adas][..], "Try tying a balloon to Ada's line.", "ada balloon")
    1 => (
      [cleos, adas, elkes][..],
      "Try moving the balloon from Elke's line to Ada's.",
      "ada balloon",
    )
    else => ([cleos, Knots { ..elkes, to: 42 }][..], "Try taking the balloon off Elke's line.", "")
  }

  tab = open_knots(1001, lines)
  tab.click("Hint")
  expect advice(tab) == said and tab.count(css(".hinted")) == lines.size - 1
  obey(tab, said)
  expect tied_on(tab).join(", ") == after
}
