import test_tabs { css, open_tab }
import ./player { open_valley, play_out, tied }
import ./solver

with test_tabs

test "a valley can be chosen by its number, if there is one" {
  tab = open_tab("/")
  tab.click("Valleys")
  expect tab.value("Valley number") == "9"
  for wrong in ["", "8", "1000", "ten"] {
    tab.type("Valley number", wrong)
    expect tab.is_disabled("Explore")
  }

  tab.type("Valley number", "314")
  tab.click("Explore")
  expect tab.texts(css("h2")) == ["314. Thimble Combe"]

  // The browser makes up the very valley that the tests of the rules do.
  heights = valleys.numbered(314).hooks().map(hook => "{hook.at.height}")
  expect tab.texts(css(".hook")) == heights
}

test "the eighth valley leads on to the ninth" {
  tab = open_valley(8, [(58, 15), (25, 24), (26, 47), (34, 35), (49, 45), (36, 62)])
  play_out(tab)
  tab.click("Next valley")
  expect tab.texts(css("h2")) == ["9. Lather Hollow"] and tied(tab) == ""
}

test "a valley that's been begun is listed, and the next is offered" {
  tab = open_valley(40, [])
  tab.click("Valleys")
  expect tab.is_visible("Valley 40") and tab.value("Valley number") == "41"
}

test "the last valley leads nowhere, and keeps its pegs when another is played" {
  valley = valleys.numbered(999)
  best = solver.quickest(valley, valley.best).riggings[0]
  tab = open_valley(999, best.knots().map(it => (Int(it.from), Int(it.to))))
  play_out(tab)
  expect tab.is_visible("A perfect wash day") and not tab.is_visible("Next valley")
  tab.click("Valleys")
  tab.click("First Wash")
  tab.click("Valleys")
  expect tab.count(css("[aria-label='Valley 999'] .earned")) == 3
}
