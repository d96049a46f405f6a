import test_tabs { BrowserTab, css, open_tab }
import ./helpers {
  door_count, has_door, hinted_post, label_at, place_of, post, whereabouts, whole_forecast,
  win_by_hints,
}

with test_tabs

test "every floor can be won on the page by copying its hints" {
  set_time_limit(120s)
  tab = open_tab("/?floor={each(1..=12)}")
  win_by_hints(tab)
  expect tab.texts(css(".verdict h3")) == ["Sweet dreams"]
  expect whereabouts(tab).all(text => text == "In the right room")
}

test "a hint stays until it's copied exactly, and goes when the player leaves the floor" {
  tab = open_tab("/?floor=2")
  tab.click("Hint")
  tab.click(post(7, 2))
  expect tab.is_visible("Try the gate where the blue lines are, pointing south.")
  expect tab.count(css(".blueprint")) == 1
  tab.click("Floor 1")
  expect tab.count(css(".blueprint")) == 0
}

test "a hint doesn't spoil doors that already work" {
  tab = open_tab("/")
  tab.click(post(5, 3))
  tab.click("Hint")
  expect tab.is_visible("These doors will do nicely. Let them in!")
  tab.click(post(5, 3))
  expect not tab.is_visible("These doors will do nicely. Let them in!")
}

test "a hinted click moves the door that's wrong, and not a newer one that's right" {
  tab = open_tab("/?floor=3")
  tab.click(post(2, 2))
  for _ in 0..4 { tab.click(post(6, 3)) }
  tab.click("Hint")
  tab.click(post(5, 6))
  expect label_at(tab, 2, 2) == "Post 2, 2"
  expect label_at(tab, 6, 3) == "Post 6, 3: elbow 2, pointing south and west"
}

test "copying hints brings over a door that's on the post meant for another kind" {
  // The solution has a tee here, and its two elbows elsewhere.
  tab = open_tab("/?floor=11")
  tab.click(post(7, 7))
  expect label_at(tab, 7, 7) == "Post 7, 7: the elbow, pointing north and west"
  win_by_hints(tab)
  expect tab.texts(css(".verdict h3")) == ["Sweet dreams"]
}

test "a hinted post has a stud when the door beside it is the one that would be brought over" {
  tab = open_tab("/?floor=3")
  tab.click(post(4, 5))
  for _ in 0..4 { tab.click(post(6, 3)) }
  tab.click("Hint")
  expect tab.count(css("#post-5-6.is-free")) == 1
  tab.click(post(5, 6))
  expect label_at(tab, 5, 6) == "Post 5, 6: elbow 1, pointing north and west"
}

test "doors aren't called right once another tab has taken them away" {
  (first, second) = (open_tab("/?floor=1"), open_tab("/?floor=1"))
  first.click(post(5, 3))
  first.click("Hint")
  expect first.texts(css(".advice")) == ["These doors will do nicely. Let them in!"]
  second.click("Remove all doors")
  expect first.texts(css(".advice")) == ["Click a brass stud to stand a door on it."]
}

test "a hint and a refusal both go once another tab has copied the hint" {
  (first, second) = (open_tab("/?floor=1"), open_tab("/?floor=1"))
  first.click("Hint")
  first.click(post(1, 2))
  expect first.count(css(".blueprint")) == 1 and first.count(css(".complaint")) == 1
  second.click(post(5, 3))
  expect first.count(css(".blueprint")) == 0 and first.count(css(".complaint")) == 0
}

fn hint_after(floor: Int, posts: [(Int, Int)]) -> BrowserTab {
  tab = open_tab("/?floor={floor}")
  for (x, y) in posts { tab.click(post(x, y)) }
  tab.click("Hint")
  tab
}

fn have_doors(tab: BrowserTab, posts: [(Int, Int)]) -> Bool {
  door_count(tab) == posts.size and posts.all(((x, y)) => has_door(tab, x, y))
}

test "a click on the hinted post brings over the stray door that's too close to it" {
  tab = hint_after(3, [(2, 2), (5, 2)])
  expect hinted_post(tab) == some((6, 3)) and tab.count(css("#post-6-3.is-free")) == 1
  tab.hover(post(6, 3))
  expect place_of(tab, ".leaving") == some((5, 2))
  foretold = whole_forecast(tab)
  tab.click(post(6, 3))
  expect have_doors(tab, [(2, 2), (6, 3)]) and whole_forecast(tab) == foretold
}

test "the stray door that comes to a hint may be neither the oldest nor the newest" {
  tab = hint_after(9, [(8, 2), (5, 3), (3, 7)])
  expect hinted_post(tab) == some((4, 4))
  tab.click(post(4, 4))
  expect have_doors(tab, [(8, 2), (4, 4), (3, 7)])
}

test "if either stray door could come to a hint, the older one does" {
  tab = hint_after(3, [(2, 2), (3, 5)])
  tab.click(post(6, 3))
  expect have_doors(tab, [(6, 3), (3, 5)])
}

test "if neither stray door could come to a hint, the click is refused" {
  tab = hint_after(3, [(5, 2), (7, 4)])
  expect tab.count(css("#post-6-3.is-free")) == 0
  tab.click(post(6, 3))
  expect tab.texts(css(".advice"))
    == ["That's too close to another door. Their circles can't share a square."]
  expect have_doors(tab, [(5, 2), (7, 4)])
}

test "with a door to spare, a hinted click that's too close to a stray is refused" {
  tab = hint_after(3, [(5, 2)])
  expect hinted_post(tab) == some((6, 3)) and tab.count(css("#post-6-3.is-free")) == 0
  tab.click(post(6, 3))
  expect tab.texts(css(".advice"))
    == ["That's too close to another door. Their circles can't share a square."]
  expect have_doors(tab, [(5, 2)]) and tab.texts(css(".shape small")) == ["1 left"]

  tab.drag(post(5, 2), post(6, 3))
  expect have_doors(tab, [(6, 3)])
  expect label_at(tab, 6, 3) == "Post 6, 3: the elbow, pointing north and west"
  expect tab.texts(css(".advice"))
    == ["Try the elbow where the blue lines are, pointing south and west."]
}
