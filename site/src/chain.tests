import test_tabs { css }
import ./player { open_valley, play_out, stacked_valley }

with test_tabs

test "the chain nests each load inside the one that it waited for" {
  tab = stacked_valley()
  tab.click("Start the afternoon")
  tab.type("Time of day", "45")
  expect tab.texts(css(".chain-link")) == ["Ada 12:45 pm", "Bruno drying", "Cleo waiting"]
  tab.click("Skip to sunset")
  expect tab.texts(css(".chain-link")) == ["Ada 12:45 pm", "Bruno 1:45 pm", "Cleo 3:45 pm"]
  expect tab.count(css(".chains > [data-owner=ada] [data-owner=bruno] [data-owner=cleo]")) == 1
}

test "each load in a circle is shown with the one that it waits forever for" {
  tab = open_valley(4, [(41, 32), (56, 30), (20, 42), (22, 53)])
  play_out(tab)
  expect tab.texts(css(".stuck .chain-link"))
    == ["Ada waits for Elke", "Elke waits for Fritz", "Cleo waits for Ada", "Fritz waits for Cleo"]
}

// Elke drips on Ada and Cleo too, and Fritz only holds Ada up by way of Dov.
test "a load waits forever for all those right above it that never dry, and for no others" {
  tab = open_valley(7, [(15, 48), (46, 27), (61, 28), (50, 26), (39, 40)])
  play_out(tab)
  expect tab.texts(css(".chain-link")) == [
    "Elke 12:45 pm",
    "Ada waits for Cleo and Dov",
    "Cleo waits for Dov",
    "Dov waits for Fritz",
    "Fritz waits for Cleo",
  ]
}

test "a long chain wraps to fit a phone" {
  tab = open_valley(7, [(32, 15), (39, 46), (26, 51), (50, 48), (61, 28)])
  tab.resize(360, 740)
  play_out(tab)
  expect tab.texts(css(".chain-link strong")) == ["Fritz", "Dov", "Elke", "Ada", "Cleo"]
  expect not tab.overflows_horizontally(css(".chains"))
}

// No rigging of any valley has a longer list of names.
test "the longest wait fits the smallest phone" {
  tab = open_valley(8, [(49, 35), (25, 62), (36, 15), (34, 58), (26, 24), (45, 47)])
  tab.resize(320, 740)
  play_out(tab)
  expect not tab.overflows_horizontally(css(".chains"))
  expect not tab.overflows_horizontally(css("html"))
}
