import test_tabs { BrowserTab, css, open_tab }
import ./player { join, open_valley, tied }

with test_tabs

fn style_of(tab: BrowserTab, owner: Str, part: Str) -> Text? {
  tab.attribute(css(".load[data-owner={owner}] {part}"), "style")
}

test "the list gives each load's needs, and when it will be dry" {
  tab = open_tab("/")
  expect tab.texts(css(".load .title strong"))
    == ["Ada's white shirts", "Bruno's towels", "Cleo's white sheets"]
  expect tab.texts(css(".needs")) == ["45 m · 45 min", "50 m · 1 h", "50 m · 2 h"]
  expect tab.texts(css(".outlook"))
    == ["In the basket", "In the basket", "No drips, dry at 2:00 pm"]
}

// Ada's line crosses Bruno's at 43 m to 31 m, and Bruno's crosses Cleo's at 28 m to 22 m.
test "a load waits for the one above it, and its bar starts where the other's ends" {
  tab = open_tab("/")
  join(tab, 37, 49)
  join(tab, 32, 28)
  expect tab.texts(css(".outlook"))
    == ["No drips, dry at 12:45 pm", "After Ada, dry at 1:45 pm", "After Bruno, dry at 3:45 pm"]

  // The bars are 345 minutes wide.
  expect style_of(tab, "cleo", ".dripping") == "width: 30.43%;"
  expect style_of(tab, "cleo", ".drying") == "left: 30.43%; right: 34.78%;"
}

test "taking a line down puts its washing back in the basket" {
  tab = open_tab("/")
  tab.click("Take down Cleo's white sheets")
  expect tied(tab) == "" and tab.count(css(".basket")) == 3
}

test "the list says when a neighbor's line has a home's only hook" {
  tab = open_tab("/")
  join(tab, 52, 32)
  expect tab.texts(css(".outlook"))[1] == "In the basket, with no free hook"
}

// Sunset in the fifth valley is at 5:30, so its bars are 375 minutes wide.
test "the bars mark the sunset, a neighbor's patience and the time of day" {
  tab = open_valley(5, [(61, 26), (48, 50), (14, 49), (35, 27)])
  expect tab.attribute(css(".timeline"), "style") == "--sunset: 88%;"
  expect style_of(tab, "cleo", ".limit") == "left: 16%;"
  tab.click("Start the afternoon")
  tab.type("Time of day", "150")
  expect style_of(tab, "cleo", ".future") == "left: 40%;"
}
