import test_tabs { becomes_true, css, open_tab, wait }
import ./helpers { cell, faint_door, post }

with test_tabs

test "on a post, Left moves the focus, but not with Alt or Cmd" {
  tab = open_tab("/?floor=4")
  tab.click(post(4, 4))
  for key in ["alt+left", "alt+right", "meta+left"] {
    tab.press(key)
    expect tab.is_focused(post(4, 4))
  }

  tab.press("left")
  expect tab.is_focused(post(3, 4))
}

test "on a square in the workshop, Left moves the focus, but not with Alt" {
  tab = open_tab("/?floor=workshop")
  tab.click("Palms and rooms")
  tab.click(cell(8, 3))
  tab.press("alt+left")
  expect tab.is_focused(cell(8, 3))
  tab.press("left")
  expect tab.is_focused(cell(7, 3))
}

fn browsers_arrows() -> List<Text> {
  ["alt", "ctrl", "meta", "alt+shift", "ctrl+alt"].flat_map(
    held => ["up", "right", "down", "left"].map(arrow => "{held}+{arrow}")
  )
}

test "no arrow with Alt, Ctrl or Cmd moves the focus, or changes anything that the page says" {
  tab = open_tab("/?floor=workshop")
  (job, target) = each(("Doors", post(5, 4)), ("Palms and rooms", cell(5, 4)))
  tab.click(job)
  tab.focus(target)
  before = tab.screen()
  for key in browsers_arrows() {
    tab.press(key)
    expect tab.is_focused(target) and tab.screen() == before
  }
}

test "no arrow with Alt, Ctrl or Cmd takes the faint door away from the pointer" {
  tab = open_tab("/?floor=1")
  tab.focus(post(3, 3))
  tab.hover(post(5, 3))
  for key in browsers_arrows() {
    tab.press(key)
    expect faint_door(tab) == some((5, 3))
  }

  tab.press("shift+left")
  expect faint_door(tab) == some((2, 3))
}

// A test's browser doesn't go Back for Alt+Left, but it does scroll for Alt+Down.
test "the browser acts on an arrow with Alt, and not on one that the lobby takes" {
  tab = open_tab("/?floor=workshop")
  tab.resize(1280, 400)
  (job, target) = each(("Doors", post(5, 1)), ("Palms and rooms", cell(5, 1)))
  tab.click(job)
  tab.focus(target)
  top = tab.bounding_box(css("h1")).y
  tab.press("down")
  wait(1s)
  expect tab.bounding_box(css("h1")).y == top
  tab.press("alt+down")
  expect becomes_true(2s, () => tab.bounding_box(css("h1")).y < top - 100.0)
}

test "Tab stops at just one of the posts or the squares, which is 2, 2 until an arrow moves it" {
  tab = open_tab("/?floor=workshop")
  (job, kind) = each(("Doors", "post"), ("Palms and rooms", "cell"))
  tab.click(job)
  tab_stop = css(".picture [tabindex='0']")
  expect tab.attribute(tab_stop, "id") == "{kind}-2-2"
  tab.press_in(tab_stop, "right")
  expect tab.attribute(tab_stop, "id") == "{kind}-3-2"
}
