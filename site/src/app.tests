import test_tabs { css, open_tab }

with test_tabs

test "the lobby has a room for each guest on the coach" {
  tab = open_tab("/")
  expect tab.texts(css(".room")) == ["Ada", "Ben", "Cleo", "Dev"]
  expect tab.texts(css(".walker")) == ["A", "B", "C", "D"]
}
