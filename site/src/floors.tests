import test_tabs { css, open_tab, wait }
import ./helpers {
  door_count, floor_with, label_at, post, save_solved, skip_through_night, win_by_hints,
}

with test_tabs

test "each floor keeps its own doors, through a reload and the Back button" {
  tab = open_tab("/")
  tab.click(post(5, 3))
  tab.click("Floor 3")
  expect tab.texts(css("h2")) == ["Three's a Crowd"]
  expect door_count(tab) == 0 and tab.is_disabled("Undo")
  tab.click(post(2, 2))
  tab.click(post(4, 4))
  tab.reload()
  expect door_count(tab) == 2
  expect label_at(tab, 4, 4) == "Post 4, 4: elbow 2, pointing north and west"
  tab.back()
  expect tab.texts(css("h2")) == ["After You"] and door_count(tab) == 1
}

test "a floor lights up once it's been won, and the next visit starts on the next" {
  tab = open_tab("/")
  tab.click("Let them in")
  tab.click("Skip to the end")
  expect tab.count(css("nav .solved")) == 0
  tab.click("Back to the doors")
  tab.click(post(5, 3))
  tab.click("Let them in")
  wait(5s)
  expect tab.texts(css("nav .solved")) == ["1"]
  expect open_tab("/").texts(css("h2")) == ["The Long Arm"]
}

test "leaving in the middle of a winning night solves neither floor" {
  tab = open_tab("/")
  tab.click(post(5, 3))
  tab.click("Let them in")
  wait(1s)
  tab.click("Floor 12")
  wait(10s)
  expect tab.is_visible("Let them in") and tab.count(css("nav .solved")) == 0
}

test "the next kind of door is picked when one runs out" {
  tab = open_tab("/?floor=2")
  tab.click(post(7, 2))
  tab.click(post(3, 4))
  expect label_at(tab, 7, 2) == "Post 7, 2: the gate, pointing west"
  expect label_at(tab, 3, 4) == "Post 3, 4: the elbow, pointing north and west"
}

test "two tabs on different floors keep each other's work" {
  (first, second) = (open_tab("/?floor=1"), open_tab("/?floor=3"))
  first.click(post(5, 3))
  second.click(post(2, 2))
  first.click(post(5, 3))
  expect door_count(open_tab("/?floor=1")) == 1 and door_count(open_tab("/?floor=3")) == 1
}

test "a tab keeps up with another on the same floor, and can't undo its work" {
  (first, second) = (open_tab("/?floor=3"), open_tab("/?floor=3"))
  first.click(post(2, 2))
  first.click("Let them in")
  second.click(post(5, 5))
  wait(1s)
  expect door_count(first) == 2 and first.is_disabled("Undo")
}

test "saved doors that aren't allowed are left out" {
  tab = floor_with(1, [(5, 3, "elbow", "west"), (2, 5, "elbow", "west"), (99, 1, "elbow", "west")])
  expect door_count(tab) == 1
    and label_at(tab, 5, 3) == "Post 5, 3: the elbow, pointing north and west"
}

test "the game goes on when the browser can't save" {
  tab = open_tab("/")
  tab.set_storage_full(true)
  tab.click(post(5, 3))
  skip_through_night(tab)
  expect tab.texts(css(".verdict h3")) == ["Sweet dreams"]
}

test "an address for no floor leads to the first" {
  expect open_tab("/?floor={each("0", "13", "-1", "top")}").texts(css("h2")) == ["After You"]
}

test "the top floor leads back to one that was skipped, and at last to the workshop" {
  tab = open_tab("/?floor=12")
  save_solved(tab, [1, 2, 3, 4, 6, 7, 8, 9, 10, 11])
  win_by_hints(tab)
  tab.click("On to floor 5")
  win_by_hints(tab)
  tab.click("That's every floor! Build your own")
  expect tab.texts(css("h2")) == ["The Workshop"]
}
