import test_tabs { css, open_tab }

with test_tabs

test "the page opens on the first valley, with its homes named" {
  tab = open_tab("/")
  expect tab.texts(css("h2")) == ["First Wash"]
  expect tab.texts(css(".name")) == ["Ada", "Bruno", "Cleo", "Dov"]
}
