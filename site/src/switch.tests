import test_tabs { css, open_tab }
import ./helpers {
  door_count, dotted_line, fates, floor_with, parting, pick_out, post, save, sentence,
  skip_through_night, thin_wings, whole_forecast,
}

with test_tabs

test "with the forecast off, only Ada's walk shows, for the doors as they stand" {
  tab = floor_with(3, [(6, 3, "elbow", "south"), (5, 6, "elbow", "north")])
  walk = dotted_line(tab)
  tab.press("3")
  shown = whole_forecast(tab)
  tab.hover(post(3, 4))
  expect tab.count(css(".leaving")) == 1

  tab.click("Forecast")
  tab.press("2")
  for target in [css("h2"), post(3, 4)] {
    tab.hover(target)
    expect tab.texts(css(".forecast > *")) == ["Forecast"]
    expect dotted_line(tab) == walk and tab.count(css(".dotted-line.guest-0")) == 1
    expect parting(tab) is none and thin_wings(tab) == [] and tab.count(css(".leaving")) == 0
  }

  expect tab.count(css(".door.faint-door")) == 1 and tab.is_disabled("Undo")
  tab.click("Forecast")
  expect whole_forecast(tab) == shown
}

test "with the forecast off, not even Ada is shown a door that somebody else has turned" {
  tab = floor_with(6, [(8, 3, "gate", "east"), (9, 6, "tee", "north")])
  expect thin_wings(tab) != []
  tab.click("Forecast")
  expect thin_wings(tab) == []
}

test "the forecast is on at first, and its switch is then kept for every place and tab" {
  (tab, other) = (open_tab("/?floor=5"), open_tab("/?floor=workshop"))
  other.click(post(4, 2))
  expect tab.is_checked("Forecast")
  tab.click("Forecast")
  tab.reload()
  tab.click("Floor 3")
  expect not tab.is_checked("Forecast") and fates(tab) == []
  expect not other.is_checked("Forecast") and other.is_enabled("Undo")
}

test "a replay has its sentence even with the forecast off" {
  tab = floor_with(5, [(5, 3, "bar", "north")])
  tab.click("Forecast")
  skip_through_night(tab)
  pick_out(tab, 1)
  expect tab.texts(css(".blame")) == ["No door changed Ben's way."]
  expect sentence(tab) == "Ben follows Ada until Ben bumps into Ada."
}

// This save is written out, so that it stays just as an older page wrote it.
test "what was saved before there was a switch still loads, and outlasts switching" {
  tab = open_tab("/?floor=1")
  save(
    tab,
    `{"doors":{"floor-1":[{"post":{"x":5,"y":3},"shape":"elbow","facing":"west"}]},"solved":["floor-1"],"workshop":""}`,
  )

  for is_on in [true, false] {
    tab.reload()
    expect door_count(tab) == 1 and tab.texts(css("nav .solved")) == ["1"]
    expect tab.is_checked("Forecast") == is_on
    tab.click("Forecast")
  }
}

test "the forecast's switch works when the browser can't save" {
  tab = open_tab("/")
  tab.set_storage_full(true)
  tab.click("Forecast")
  expect not tab.is_checked("Forecast") and fates(tab) == []
}
