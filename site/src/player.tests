// What a player does and sees, for the page's tests.
import test_tabs { BrowserTab, css, open_tab }

// No two hooks in a valley have the same height.
pub fn hook(height: Int) -> Text { css(".hook", text: "{height}") }

pub fn join(tab: BrowserTab, from: Int, to: Int) {
  tab.click(hook(from))
  tab.click(hook(to))
}

pub fn advice(tab: BrowserTab) -> Text { tab.texts(css(".advice")).join(" ") }

// The heights of the hooks that hold a line.
pub fn tied(tab: BrowserTab) -> Text { tab.texts(css(".hook.tied")).sorted().join(" ") }

pub fn rope(tab: BrowserTab, owner: Str) -> Text? {
  tab.attribute(css(".rope[data-owner={owner}]"), "d")
}

// The first valley, with Ada's line over Bruno's and Bruno's over Cleo's. They're dry at 12:45,
// 1:45 and 3:45.
pub fn stacked_valley() -> BrowserTab {
  tab = open_tab("/")
  join(tab, 37, 49)
  join(tab, 32, 28)
  tab
}
