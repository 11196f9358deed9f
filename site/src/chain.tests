import test_tabs { css }
import ./player { open_valley, play_out, stacked_valley }

with test_tabs

test "the chain nests each load inside the one that it waited for" {
  tab = stacked_valley()
  tab.click("Start the afternoon")
  tab.type("Time of day", "45")
  expect tab.texts(css(".chain-link")) == ["Ada 12:45 pm", "Bruno drying", "Cleo waiting"]
  tab.click("Skip to sunset")
  expect tab.texts(css(".chain-link")) == ["Ada 12:45 pm", "Bruno 1:45 pm", "Cleo 3:45 pm"]
  expect tab.count(css(".chains > [data-owner=ada] [data-owner=bruno] [data-owner=cleo]")) == 1
}

test "a long chain wraps to fit a phone" {
  tab = open_valley(7, [(32, 15), (39, 46), (26, 51), (50, 48), (61, 28)])
  tab.resize(360, 740)
  play_out(tab)
  expect tab.texts(css(".chain-link strong")) == ["Fritz", "Dov", "Elke", "Ada", "Cleo"]
  expect not tab.overflows_horizontally(css(".chains"))
}
