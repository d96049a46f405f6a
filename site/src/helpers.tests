import test_tabs { BrowserTab, css }

pub fn post(x: Int, y: Int) -> Text { css("#post-{x}-{y}") }

// What the page says is standing at a post.
pub fn label_at(tab: BrowserTab, x: Int, y: Int) -> Text {
  tab.attribute(post(x, y), "aria-label") else panic("every post has a label")
}

pub fn door_count(tab: BrowserTab) -> Int { tab.count(css(".board .installed")) }

pub fn skip_through_night(tab: BrowserTab) {
  tab.click("Let them in")
  tab.click("Skip to the end")
}
