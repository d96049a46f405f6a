import random
import test_tabs { BrowserTab, css, open_tab }
import ./helpers { hinted_post, label_at, post }

with test_tabs

fn click_as_previewed(tab: BrowserTab, x: Int, y: Int) {
  if label_at(tab, x, y) != "Post {x}, {y}" {
    tab.click(post(x, y))
    return
  }

  tab.hover(post(x, y))
  has_stud = tab.count(css("#post-{x}-{y}.is-free")) == 1
  promised = wings_at(tab, "ghost-door", x, y)
  tab.click(post(x, y))
  installed = wings_at(tab, "installed", x, y)
  expect promised == installed
  expect has_stud == (installed is not none)
}

fn wings_at(tab: BrowserTab, kind: Str, x: Int, y: Int) -> Text? {
  wings = css(".door.{kind}[transform=\"translate({x}00 {y}00)\"] .brass")
  if tab.count(wings) == 0 { none } else { tab.attribute(wings, "d") }
}

test "a stud and a faint door show just what a click will do, with or without a hint" {
  set_time_limit(120s)
  floor = each(3, 9, 11, 12)
  var rng = random.new(u64(floor))
  tab = open_tab("/?floor={floor}")
  for _ in 0..25 {
    if rng.chance(0.3) { tab.click("Hint") }
    anywhere = (1 + rng.below(8), 1 + rng.below(6))
    (x, y) = if rng.chance(0.7) { hinted_post(tab) else anywhere } else { anywhere }
    for _ in 0..=rng.below(3) { click_as_previewed(tab, x, y) }
  }
}
