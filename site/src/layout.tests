import test_tabs { BoundingBox, BrowserTab, css, open_tab }
import ./helpers { cell, fates, floor_with, phone, post, sentence }

with test_tabs

// Where each match is on the page, however that's scrolled.
fn places(tab: BrowserTab, selector: Str) -> List<BoundingBox> {
  top = tab.bounding_box(css("h1")).y
  tab.bounding_boxes(css(selector)).map(box => BoundingBox { ..box, y: box.y - top })
}

test "nothing moves as doors are tried and guests are chosen" {
  set_time_limit(120s)
  tab = floor_with(12, [(3, 4, "tee", "north"), (6, 4, "tee", "north")])
  tab.resize(each(320, 1280), 1400)
  fixed = ".board, .controls button, .desk button, .desk input"
  before = places(tab, fixed)
  var longest = 0
  for (key, x, y) in [("1", 8, 3), ("3", 9, 4), ("6", 3, 6), ("5", 2, 2), ("4", 9, 7)] {
    tab.press(key)
    tab.hover(post(x, y))
    expect places(tab, fixed) == before
    expect not tab.overflows_horizontally(css("html, .prospect"))
    longest = max(longest, sentence(tab).size)
  }

  expect longest > 55
}

test "the lobby and the buttons above the list stay put as it grows or is switched off" {
  tab = open_tab("/?floor=workshop")
  tab.resize(each(320, 1280), 1400)
  tab.click("Palms and rooms")
  fixed = ".board, .controls button, [role=tab], .main-button, .forecast input"
  before = places(tab, fixed)
  for x in 2..5 { tab.click(cell(x, 0)) }
  expect fates(tab).size == 6 and places(tab, fixed) == before
  tab.click("Forecast")
  expect places(tab, fixed) == before
}

test "a phone shows the lobby and all six guests' forecast at once" {
  tab = phone(360, 640)
  tab.visit("/?floor=12")
  tab.scroll_by(css("h2"), 0.0, 440.0)
  tab.tap(css("#choose-5"))
  (lobby, list) = (tab.bounding_box(css(".board")), tab.bounding_box(css(".forecast")))
  expect 0.0 <= lobby.y and lobby.y + lobby.height <= list.y and list.y + list.height <= 640.0
  expect tab.bounding_boxes(css(".prospect")).all(line => line.height >= 36.0)
  expect tab.count(css(".dotted-line.guest-5")) == 1
}

// Floor 12, scrolled until Finn's line is at the bottom of the window.
fn scrolled_to_finn(width: Int, height: Int) -> BrowserTab {
  tab = phone(width, height)
  tab.visit("/?floor=12")
  finn = tab.bounding_box(css("#choose-5"))
  tab.scroll_by(css("h2"), 0.0, (finn.y + finn.height - F64(height)).ceil())
  tab
}

fn expect_lobby_above_six_lines(tab: BrowserTab, height: Int) {
  (lobby, lines) = (tab.bounding_box(css(".board")), tab.bounding_boxes(css(".prospect")))
  expect 0.0 <= lobby.y and lobby.y + lobby.height <= lines[0].y
  expect lines.size == 6 and lines[5].y + lines[5].height <= F64(height)
}

test "a short upright phone keeps the lobby in view above the six lines" {
  (width, height) = each((375, 553), (360, 512))
  tab = scrolled_to_finn(width, height)
  expect_lobby_above_six_lines(tab, height)
  tab.tap(css("#choose-5"))
  expect tab.count(css(".dotted-line.guest-5")) == 1
  expect_lobby_above_six_lines(tab, height)
}

test "every upright phone, however wide or short, has room for the lobby and the six lines" {
  set_time_limit(120s)
  width = each(360, 393, 430, 480, 540)
  height = max(each(512, 580, 660, 900), width + 1)
  tab = scrolled_to_finn(width, height)
  expect_lobby_above_six_lines(tab, height)
  expect tab.bounding_box(css(".board")).width >= 340.0
  expect not tab.overflows_horizontally(css("html"))
}

test "on a phone that's on its side, the lobby scrolls away to leave room for the list" {
  (width, height) = each((512, 360), (553, 375), (844, 390))
  lobby = scrolled_to_finn(width, height).bounding_box(css(".board"))
  expect lobby.y + lobby.height < 0.0 and lobby.width == 480.0
}
