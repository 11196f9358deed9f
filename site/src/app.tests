import test_tabs { css, open_tab }
import ./player {
  advice, great_wash_solution, hook, join, open_valley, pegs_on_course, pegs_won, play_out,
}
import ./valley { Neighbor }

with test_tabs

test "the page opens on the first valley, with its homes named" {
  tab = open_tab("/")
  expect tab.texts(css("h2")) == ["1. First Wash"]
  expect tab.texts(css(".name")) == ["Ada", "Bruno", "Cleo", "Dov"]
}

test "the first valley opens with Cleo's sheets out, between the right hooks" {
  tab = open_tab("/")
  expect tab.texts(css(".hook")) == ["37", "52", "32", "12", "28", "60", "49"]
  expect tab.texts(css(".hook.tied")) == ["12", "60"]
  expect tab.attribute(css(".rope"), "d") == "M 770 210 L 210 210"
  expect tab.count(css(".washing .sheets")) > 0
}

test "README.md's example takes First Wash from its opening to three pegs" {
  tab = open_tab("/")
  rows = css(".outlook")
  expect tab.texts(rows) == ["In the basket", "In the basket", "No drips, dry at 2:00 pm"]

  join(tab, 37, 32)
  expect advice(tab) == "Too short: Ada's white shirts need 45 m, and this is 41 m."
  tab.click(hook(49))
  expect tab.texts(rows)[0] == "No drips, dry at 12:45 pm"

  join(tab, 32, 28)
  expect tab.texts(rows)[1..] == ["After Ada, dry at 1:45 pm", "After Bruno, dry at 3:45 pm"]
  expect pegs_on_course(tab) == 2 and tab.is_visible("And all in by 2:00 pm, the best there is")

  join(tab, 28, 52)
  expect tab.texts(rows)
    == ["After Bruno, dry at 1:45 pm", "No drips, dry at 1:00 pm", "No drips, dry at 2:00 pm"]

  play_out(tab)
  expect tab.is_visible("A perfect wash day") and pegs_won(tab, [1]) == [3]
}

test "Dov's hooks both have his color, though one is tied to Cleo's line" {
  tab = open_tab("/")
  his = ".hook[style*='--color: {Neighbor.dov.color}']"
  expect tab.texts(css("{his}.tied")) == ["60"] and tab.texts(css("{his}:not(.tied)")) == ["49"]
  expect tab.attribute(hook(60), "aria-description") == "Holds Cleo's line"
}

test "the busiest valley fits a phone, and a laptop without scrolling" {
  tab = open_valley(8, great_wash_solution)
  tab.resize(1280, 800)
  expect tab.bounding_box(css("main")).height <= 800.0
  tab.resize(360, 740)
  expect not tab.overflows_horizontally(css("html"))
  play_out(tab)
  expect not tab.overflows_horizontally(css("html"))
}

test "the busiest fair valley fits them too" {
  tab = open_valley(1008, [(57, 43), (60, 18), (31, 53), (44, 48)])
  tab.resize(1280, 800)
  expect tab.bounding_box(css("main")).height <= 800.0
  tab.resize(320, 740)
  expect not tab.overflows_horizontally(css("html"))
  tab.click("Stone")
  tab.click(css(".hook.open", text: "57"))
  tab.click(css(".grip"))
  expect tab.is_visible("Take it off") and not tab.overflows_horizontally(css(".stall"))
}

test "the help opens and closes" {
  tab = open_tab("/")
  tab.click("How to play")
  expect tab.is_visible("Put the rope back")
  expect tab.has_text(
    css(".help"),
    "A balloon lifts a line's middle by 10 m, and a stone pulls it down by 10 m.",
  )
  expect tab.has_text(css(".help"), "Put back in its row hangs it again on the same hooks")
  tab.click("Back to the washing")
  expect not tab.is_visible("Put the rope back")
}

test "random clicking, typing and reloading never breaks the page" {
  set_time_limit(2m)
  tab = open_valley(each(4, 1001), [(41, 32), (56, 30), (20, 42), (22, 53)])
  tab.run_random_steps(80)
}
