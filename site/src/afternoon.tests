import test_tabs { BrowserTab, css, open_tab, wait }
import ./player { advice, holds_nothing, hook, join, stacked_valley }

with test_tabs

fn time_of_day(tab: BrowserTab) -> Text { tab.texts(css("time")).join("") }

test "the afternoon can't start until everything is out" {
  tab = open_tab("/")
  expect tab.is_disabled("2 loads still to hang")
  tab.press("p")
  expect time_of_day(tab) == ""
}

test "P starts the afternoon, and drops the rope that's in hand" {
  tab = stacked_valley()
  tab.click(hook(37))
  tab.press("p")
  expect time_of_day(tab) == "noon" and holds_nothing(tab)
}

test "the clock runs, pauses, and stops at sunset" {
  tab = stacked_valley()
  tab.click("Start the afternoon")
  expect time_of_day(tab) == "noon"
  wait(3s)
  tab.click("Pause")
  paused_at = time_of_day(tab)
  expect advice(tab) == "Ada's white shirts are dry, so Bruno's towels can start."
  wait(3s)
  expect time_of_day(tab) == paused_at
  tab.click("Go on")
  wait(15s)
  expect time_of_day(tab) == "5:00 pm" and advice(tab) == "Everything was dry by 3:45 pm."
  tab.click("Replay")
  expect time_of_day(tab) == "noon"
}

test "a load billows, and stops dripping, from the very minute that it's dry" {
  tab = stacked_valley()
  tab.click("Start the afternoon")
  tab.type("Time of day", "104")
  expect tab.count(css(".washing .shirts.dry")) > 0 and tab.count(css(".washing .towels.dry")) == 0
  expect tab.count(css(".drip")) == 1
    and tab.count(css(".drip[data-upper=bruno][data-lower=cleo]")) == 1
  expect tab.texts(css(".outlook")) == ["Dry at 12:45 pm", "Drying", "Waiting for Bruno"]
  tab.type("Time of day", "105")
  expect tab.count(css(".washing .towels.dry")) > 0 and tab.count(css(".drip")) == 0
  expect tab.texts(css(".outlook")) == ["Dry at 12:45 pm", "Dry at 1:45 pm", "Drying"]
}

test "touching a line in the middle of the afternoon goes back to stringing" {
  tab = stacked_valley()
  tab.click("Start the afternoon")
  wait(1s)
  tab.click(each(hook(37), "Take down Bruno's towels", "Restring"))
  wait(1s)
  expect time_of_day(tab) == "" and tab.count(css(".washing .dry")) == 0
}

test "a neighbor says so when their washing is dry" {
  tab = stacked_valley()
  tab.click("Start the afternoon")
  tab.type("Time of day", "44")
  expect tab.count(css(".bubble")) == 0
  tab.type("Time of day", "45")
  expect tab.texts(css(".bubble")) == ["Dry!"] and tab.count(css(".bubble[data-owner=ada]")) == 1
}

test "Undo in the middle of the afternoon goes back to stringing" {
  tab = stacked_valley()
  join(tab, 28, 52)
  tab.click("Start the afternoon")
  expect time_of_day(tab) == "noon"
  tab.click("Undo")
  expect time_of_day(tab) == "" and tab.is_enabled("Redo")
}

test "the clock goes on from where it was wound to" {
  tab = stacked_valley()
  tab.click("Start the afternoon")
  tab.type("Time of day", "120")
  tab.click("Go on")
  wait(1s)
  expect time_of_day(tab).starts_with("2:")
}

test "starting the afternoon ends a hint, which only comes back when it's asked for" {
  tab = stacked_valley()
  tab.click("Hint")
  from_32_to_52 = "M 340 520 L 820 460"
  expect tab.attribute(css(".hinted"), "d") == from_32_to_52
  if each(true, false) { tab.click("Start the afternoon") } else { tab.press("p") }
  expect time_of_day(tab) == "noon" and tab.count(css(".hinted")) == 0
  tab.type("Time of day", "100")
  expect time_of_day(tab) == "1:40 pm" and tab.count(css(".hinted")) == 0
  tab.click("Skip to sunset")
  expect tab.count(css(".verdict .earned")) == 2 and tab.count(css(".hinted")) == 0
  tab.click("Restring")
  expect advice(tab).starts_with("Everything is out.") and tab.count(css(".hinted")) == 0
  tab.click("Hint")
  expect tab.attribute(css(".hinted"), "d") == from_32_to_52
}

test "asking for a hint ends the afternoon, whether it's playing, paused or over" {
  tab = stacked_valley()
  tab.click("Start the afternoon")
  if each(true, false) { tab.click(each("Pause", "Skip to sunset")) }
  tab.press("h")
  expect time_of_day(tab) == "" and tab.count(css(".hinted")) == 1
}

test "a hint stays if the afternoon can't start" {
  tab = open_tab("/")
  tab.click("Hint")
  tab.press("p")
  expect time_of_day(tab) == "" and tab.count(css(".hinted")) == 1
}
