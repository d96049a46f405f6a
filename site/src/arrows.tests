import test_tabs { css, open_tab }
import ./helpers { post }

with test_tabs

test "on a post, Left moves the focus, but not with Alt or Cmd" {
  tab = open_tab("/?floor=4")
  tab.click(post(4, 4))
  for key in ["alt+left", "alt+right", "meta+left"] {
    tab.press(key)
    expect tab.is_focused(post(4, 4))
  }

  tab.press("left")
  expect tab.is_focused(post(3, 4))
}

test "on a square in the workshop, Left moves the focus, but not with Alt" {
  tab = open_tab("/?floor=workshop")
  tab.click("Palms and rooms")
  tab.click(css("#cell-8-3"))
  tab.press("alt+left")
  expect tab.is_focused(css("#cell-8-3"))
  tab.press("left")
  expect tab.is_focused(css("#cell-7-3"))
}
