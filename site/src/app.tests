import test_tabs { css, open_tab }

with test_tabs

test "the page opens on the first valley, with its homes named" {
  tab = open_tab("/")
  expect tab.texts(css("h2")) == ["1. First Wash"]
  expect tab.texts(css(".name")) == ["Ada", "Bruno", "Cleo", "Dov"]
}

test "the first valley opens with Cleo's sheets out, between the right hooks" {
  tab = open_tab("/")
  expect tab.texts(css(".hook")) == ["37", "52", "32", "12", "28", "60", "49"]
  expect tab.texts(css(".hook.tied")) == ["12", "60"]
  expect tab.attribute(css(".rope"), "d") == "M 770 210 L 210 210"
  expect tab.count(css(".washing .sheets")) > 0
}
