import test_tabs { BrowserTab, css, open_tab }
import ./helpers { post, skip_through_night }

with test_tabs

// Clicks the hinted post until the door there matches, as a player would.
fn follow_hint(tab: BrowserTab) {
  place = tab.attribute(css(".blueprint"), "transform") else panic("no hint is drawn")
  [x, y] =
    place.replace("translate(", "").replace(")", "").words().list() else panic("it isn't a point")
  target = css("#post-{x.strip_suffix("00") else ""}-{y.strip_suffix("00") else ""}")
  for _ in 0..4 {
    if tab.count(css(".blueprint")) == 1 { tab.click(target) }
  }
}

test "every floor can be won on the page by following its hints" {
  set_time_limit(120s)
  tab = open_tab("/?floor={each(1..=12)}")
  for _ in 0..5 {
    tab.click("Hint")
    if tab.count(css(".blueprint")) == 1 { follow_hint(tab) }
  }

  skip_through_night(tab)
  expect tab.texts(css(".verdict h3")) == ["Sweet dreams"]
  expect tab.texts(css(".whereabouts")).all(text => text == "In the right room")
}

test "a hint stays until it's copied exactly, and doesn't follow the player to another floor" {
  tab = open_tab("/?floor=2")
  tab.click("Hint")
  tab.click(post(7, 2))
  expect tab.is_visible("Try the gate where the blue lines are, pointing south.")
  expect tab.count(css(".blueprint")) == 1
  tab.click("Floor 1")
  expect tab.count(css(".blueprint")) == 0
}

test "a hint doesn't spoil doors that already work" {
  tab = open_tab("/")
  tab.click(post(5, 3))
  tab.click("Hint")
  expect tab.is_visible("These doors will do nicely. Let them in!")
  tab.click(post(5, 3))
  expect not tab.is_visible("These doors will do nicely. Let them in!")
}
