import test_tabs { BrowserTab, css, open_tab, wait }
import ./helpers { beat_shown }

with test_tabs

test "the handbook plays each kind of door, over and over" {
  tab = open_tab("/")
  tab.set_frame_rate(5)
  tab.click("See the doors at work")
  expect tab.texts(css("figcaption b")) == ["Gate", "Elbow", "Bar", "Tee"]
  first_thread = css("figure:first-child .thread.guest-0 polyline")
  wait(4s)
  expect tab.attribute(first_thread, "points") == "50,250 150,250 250,250 250,350 250,450"
  wait(5s)
  expect tab.attribute(first_thread, "points") == "50,250"
  tab.click("Close")
  expect tab.count(css("figure")) == 0
}

test "the handbook explains the forecast, and has a key for each guest while that's on" {
  tab = open_tab("/?floor=3")
  tab.press("?")
  expect tab.has_text(css("dialog"), "Thin wings show a door as that guest will first find it")
  expect tab.is_visible("Forecast Cleo's night") and not tab.is_visible("Forecast Dev's night")
  tab.press("escape")
  tab.click("Forecast")
  tab.press("?")
  expect tab.is_visible("Open the handbook") and not tab.is_visible("Forecast Cleo's night")
}

test "the handbook explains going in circles" {
  tab = open_tab("/")
  tab.press("?")
  expect tab.has_text(css("dialog"), "is “Going in circles” from the end of their first lap")
}

test "Escape closes the handbook without ending the replay behind it" {
  tab = open_tab("/")
  tab.click("Let them in")
  tab.click("Handbook")
  tab.press("escape")
  expect tab.count(css("figure")) == 0 and tab.is_visible("Back to the doors")
}

// A replay that's paused at beat 2.
fn paused_replay() -> BrowserTab {
  tab = open_tab("/")
  tab.set_frame_rate(10)
  tab.click("Let them in")
  wait(600ms)
  tab.click("Pause")
  wait(1s)
  expect beat_shown(tab) == 2
  tab
}

// The wait gives any tooltip time to appear.
fn expect_one_escape_closes_handbook(tab: BrowserTab) {
  wait(1s)
  expect tab.count(css("figure")) == 4
  tab.press("escape")
  expect tab.count(css("figure")) == 0
  wait(1s)
  expect beat_shown(tab) == 2 and tab.is_visible("Play")
}

test "one Escape closes a handbook that was opened from the keyboard" {
  tab = paused_replay()
  if each(true, false) { tab.press("?") } else { tab.press_in("Handbook", "enter") }
  expect_one_escape_closes_handbook(tab)
}

test "one Escape closes the handbook however it was opened, and wherever the focus or pointer is" {
  set_time_limit(120s)
  tab = paused_replay()
  match each("click", "?", "enter", "space") {
    "click" => tab.click("Handbook")
    "?" => tab.press("?")
    key => tab.press_in("Handbook", key)
  }

  match each("rest", "hover", "focus", "click the text") {
    "hover" => tab.hover("Close")
    "focus" => tab.focus("Close")
    "click the text" => tab.click(css("dialog h2"))
    else => {}
  }

  expect_one_escape_closes_handbook(tab)
}

test "an Escape that's held down closes only the handbook" {
  tab = paused_replay()
  tab.press("?")
  tab.key_down("escape")
  tab.key_repeat("escape")
  tab.key_up("escape")
  expect tab.count(css("figure")) == 0 and tab.is_visible("Back to the doors")
}
