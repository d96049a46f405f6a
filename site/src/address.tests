import test_tabs { BrowserTab, css, open_tab }
import ./helpers { door_count, post, skip_through_night }

with test_tabs

const warning = "That puzzle's link is damaged, so here's one of ours."

fn floor_shown(tab: BrowserTab) -> List<Text> { tab.texts(css(".sign .eyebrow")) }

fn win_first_floor(tab: BrowserTab) {
  tab.click(post(5, 3))
  skip_through_night(tab)
  expect tab.texts(css("nav .solved")) == ["1"]
}

test "after a win at the bare address, Back, Reload and Forward keep to their floors" {
  tab = open_tab("/")
  win_first_floor(tab)
  tab.click("On to floor 2")
  tab.back()
  expect floor_shown(tab) == ["Floor 1 of 12"] and door_count(tab) == 1
  tab.reload()
  expect floor_shown(tab) == ["Floor 1 of 12"] and door_count(tab) == 1
  tab.forward()
  expect floor_shown(tab) == ["Floor 2 of 12"]
  expect floor_shown(open_tab("/")) == ["Floor 2 of 12"]
}

test "a damaged link gets its warning, and then stays on the floor that it opened" {
  tab = open_tab("/?puzzle=junk")
  expect floor_shown(tab) == ["Floor 1 of 12"] and tab.is_visible(warning)
  win_first_floor(tab)
  tab.reload()
  expect floor_shown(tab) == ["Floor 1 of 12"]
}
