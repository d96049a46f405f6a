import random
import test_tabs { BrowserTab, css, open_tab }
import ./helpers {
  dotted_line, has_door, hinted_post, place_of, post, skip_through_night, whole_forecast,
}

with test_tabs

fn click_as_previewed(tab: BrowserTab, x: Int, y: Int) {
  if has_door(tab, x, y) {
    tab.click(post(x, y))
    return
  }

  tab.hover(post(x, y))
  has_stud = tab.count(css("#post-{x}-{y}.is-free")) == 1
  promised = wings_at(tab, "faint-door", x, y)
  foretold = whole_forecast(tab)
  tab.click(post(x, y))
  expect whole_forecast(tab) == foretold
  installed = wings_at(tab, "installed", x, y)
  expect promised == installed
  expect has_stud == (installed is not none)
}

fn wings_at(tab: BrowserTab, kind: Str, x: Int, y: Int) -> Text? {
  wings = css(".door.{kind}[transform=\"translate({x}00 {y}00)\"] .brass")
  if tab.count(wings) == 0 { none } else { tab.attribute(wings, "d") }
}

test "a stud, a faint door and the forecast show just what a click will do, with or without a hint" {
  set_time_limit(120s)
  floor = each(3, 9, 11, 12)
  var rng = random.new(u64(floor))
  tab = open_tab("/?floor={floor}")
  for _ in 0..25 {
    if rng.chance(0.3) { tab.click("Hint") }
    tab.press("{1 + rng.below(6)}")
    anywhere = (1 + rng.below(8), 1 + rng.below(6))
    (x, y) = if rng.chance(0.7) { hinted_post(tab) else anywhere } else { anywhere }
    for _ in 0..=rng.below(3) { click_as_previewed(tab, x, y) }
  }
}

test "the forecast during a drag is the one after the drop, and the replay bears it out" {
  set_time_limit(120s)
  floor = each(10, 12)
  var rng = random.new(u64(floor))
  tab = open_tab("/?floor={floor}")
  for _ in 0..5 {
    tab.click("Hint")
    if hinted_post(tab) is some((x, y)) { tab.click(post(x, y)) }
    tab.click(post(2 + rng.below(8), 2 + rng.below(6)))
    (x, y) = place_of(tab, ".installed:not(.installed ~ *)") else continue
    who = rng.below(4)
    tab.press("{who + 1}")

    // Some of these drops are refused, and some are off the floor.
    tab.hover(post(x, y))
    tab.pointer_down()
    tab.point_at(css(".board"), F64(100 * (1 + rng.below(11))), F64(100 * (1 + rng.below(9))))
    (foretold, walk) = (whole_forecast(tab), dotted_line(tab))
    tab.pointer_up()
    tab.hover(css("h2"))
    expect whole_forecast(tab) == foretold

    skip_through_night(tab)
    expect tab.attribute(css(".thread.guest-{who} polyline"), "points") == walk
    tab.click("Back to the doors")
  }
}
