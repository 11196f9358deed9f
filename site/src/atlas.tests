import test_tabs { css, open_tab }
import ./player {
  great_wash_solution, open_knots, open_save, open_valley, pegs_won, play_out, save_of, tied,
}
import ./solver

with test_tabs

test "a valley can be chosen by its number, if there is one" {
  tab = open_tab("/")
  tab.click("Valleys")
  expect tab.value("Valley number") == "9"
  for wrong in ["", "8", "1000", "1001", "ten"] {
    tab.type("Valley number", wrong)
    expect tab.is_disabled("Explore")
  }

  tab.type("Valley number", "314")
  tab.click("Explore")
  expect tab.texts(css("h2")) == ["314. Thimble Combe"]

  // The browser makes up the very valley that the tests of the rules do.
  heights = valleys.numbered(314).hooks().map(hook => "{hook.at.height}")
  expect tab.texts(css(".hook")) == heights
}

test "the eighth valley leads on to the fair" {
  tab = open_valley(8, great_wash_solution)
  play_out(tab)
  tab.click("Next valley")
  expect tab.texts(css("h2")) == ["Fair 1. The Balloon Seller"]
  expect tied(tab) == "20 22 30 32 41 42 53 56"
}

test "each fair valley leads on to the next, and the last to the ninth" {
  set_time_limit(2m)
  (number, next) = each(
    (1001, "Fair 2. The Lucky Stone"),
    (1007, "Fair 8. The Grand Parade"),
    (1008, "9. Lather Hollow"),
  )
  valley = valleys.numbered(number)
  tab = open_knots(number, solver.quickest(valley, valley.best).riggings[0].knots())
  play_out(tab)
  tab.click("Next valley")
  expect tab.texts(css("h2")) == [next] and tied(tab) == ""

  // The fair's numbers aren't taken for those of valleys that are made up.
  expect pegs_won(tab, [number]) == [3]
  tab.click("Valleys")
  expect tab.value("Valley number") == "9" and tab.count(css(".explored button")) == 0
}

test "with a save from before the fair, its valleys are open and have no pegs, and the rest are as they were" {
  knot = `[4,{"lines":[{"from":41,"to":30},{"from":20,"to":43}],"pegs":3}]`
  tab = open_save(save_of("4", [knot, `[999,{"lines":[],"pegs":2}]`]))
  expect tied(tab) == "20 30 41 43" and tab.count(css(".alert")) == 0
  expect tab.is_visible("And all in by 4:00 pm, the best there is")
  expect pegs_won(tab, [4, 999]) == [3, 2]
  tab.click("Valleys")
  expect tab.texts(css(".caption"))[8..] == [
    "Fair 1. The Balloon Seller",
    "Fair 2. The Lucky Stone",
    "Fair 3. Ups and Downs",
    "Fair 4. Two for a Penny",
    "Fair 5. The Coconut Shy",
    "Fair 6. The Seesaw",
    "Fair 7. Helter-Skelter",
    "Fair 8. The Grand Parade",
  ]

  expect tab.count(css(".valley-card .skin")) == 7 and tab.count(css(".valley-card .rock")) == 7
  tab.click("The Balloon Seller")
  tab.reload()
  expect tab.is_visible("And all in by 3:00 pm, the best there is")
  expect tied(tab) == "20 22 30 32 41 42 53 56"
}

test "a valley that's been begun is listed, and the next is offered" {
  tab = open_valley(40, [])
  tab.click("Valleys")
  expect tab.is_visible("Valley 40") and tab.value("Valley number") == "41"
  tab.click("Close")
  expect not tab.is_visible("Valley 40")
}

test "the last valley leads nowhere, and keeps its pegs when another is played" {
  valley = valleys.numbered(999)
  best = solver.quickest(valley, valley.best).riggings[0]
  tab = open_knots(999, best.knots())
  play_out(tab)
  expect tab.is_visible("A perfect wash day") and not tab.is_visible("Next valley")
  tab.click("Valleys")
  tab.click("First Wash")
  expect pegs_won(tab, [999]) == [3]
}
