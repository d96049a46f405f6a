import test_tabs { css, open_tab }
import ./helpers { cell, door_count, hinted_post, label_at, post, skip_through_night }

with test_tabs

test "the lobby has a room for each guest on the coach" {
  tab = open_tab("/")
  expect tab.texts(css(".room")) == ["Ada", "Ben"]
  expect tab.texts(css(".walker")) == ["A", "B"]
}

test "a click installs a door, and more clicks turn it" {
  tab = open_tab("/")
  expect tab.texts(css(".shape small")) == ["1 left"]
  tab.click(post(5, 3))
  expect label_at(tab, 5, 3) == "Post 5, 3: the elbow, pointing north and west"
  expect tab.texts(css(".shape small")) == ["0 left"]
  expect tab.attribute(css(".installed"), "transform") == "translate(500 300)"
  expect tab.attribute(css(".installed .brass"), "d") == "M0 0l0 -88M0 0l-88 0"

  tab.click(post(5, 3))
  expect label_at(tab, 5, 3) == "Post 5, 3: the elbow, pointing north and east"
}

test "the dotted line is Ada's walk, and is redrawn after each change" {
  tab = open_tab("/")
  tab.click(post(5, 3))
  expect tab.attribute(css(".dotted-line"), "points")
    == "50,250 150,250 250,250 350,250 450,250 550,250 650,250 750,250 850,250"
  tab.click(post(5, 3))
  expect tab.attribute(css(".dotted-line"), "points")
    == "50,250 150,250 250,250 350,250 450,250 450,350 450,450 450,550 450,650"
}

test "with no spare left, a click brings the door over" {
  tab = open_tab("/")
  tab.click(post(5, 3))
  tab.click(post(3, 2))
  expect door_count(tab) == 1 and label_at(tab, 5, 3) == "Post 5, 3"
  expect label_at(tab, 3, 2) == "Post 3, 2: the elbow, pointing north and west"
}

test "with no spare left and no hint, it's the newest door of that kind that comes over" {
  tab = open_tab("/?floor=3")
  for (x, y) in [(2, 2), (5, 2), (3, 5)] { tab.click(post(x, y)) }
  expect door_count(tab) == 2
  expect label_at(tab, 2, 2) == "Post 2, 2: elbow 1, pointing north and west"
  expect label_at(tab, 3, 5) == "Post 3, 5: elbow 2, pointing north and west"
}

test "a door that's taken away becomes the chosen kind, and Undo leaves that choice alone" {
  tab = open_tab("/?floor=2")
  chosen = css(".shape[aria-pressed=true] b")
  tab.click(post(7, 2))
  tab.click(post(3, 4))
  expect tab.texts(chosen) == ["Elbow"]
  tab.hover(post(7, 2))
  tab.click("Remove the door at 7, 2")
  expect tab.texts(chosen) == ["Gate"]
  tab.drag(post(3, 4), css("h2"))
  expect door_count(tab) == 0 and tab.texts(chosen) == ["Elbow"]
  tab.click("Undo")
  tab.click("Undo")
  expect door_count(tab) == 2 and tab.texts(chosen) == ["Elbow"]
}

test "a refused door says why, and leaves nothing to undo" {
  tab = open_tab("/")
  tab.click(post(1, 2))
  expect tab.is_visible("That would have a door swinging across a doorway.")
  expect door_count(tab) == 0 and tab.is_disabled("Undo")
  tab.click(post(5, 3))
  expect not tab.is_visible("That would have a door swinging across a doorway.")
}

test "removing a door can be undone and redone" {
  tab = open_tab("/")
  tab.click(post(5, 3))
  tab.click("Remove the door at 5, 3")
  expect door_count(tab) == 0
  tab.click("Undo")
  tab.click("Remove all doors")
  expect door_count(tab) == 0 and tab.is_disabled("Redo")
  tab.click("Undo")
  tab.click("Undo")
  tab.click("Redo")
  expect door_count(tab) == 1
}

test "the keyboard can install and remove a door, and the arrows stop at the walls" {
  tab = open_tab("/")
  tab.focus(post(2, 2))
  for key in ["up", "up", "right", "down", "enter"] { tab.press(key) }
  expect label_at(tab, 3, 2) == "Post 3, 2: the elbow, pointing north and west"
  tab.press("delete")
  expect door_count(tab) == 0
}

test "H, Space, Backspace and the keys for Undo and Redo all work from a post" {
  tab = open_tab("/?floor=1")
  tab.focus(post(2, 2))
  tab.press("h")
  expect hinted_post(tab) == some((5, 3))
  for key in ["right", "right", "right", "down", "space"] { tab.press(key) }
  expect label_at(tab, 5, 3) == "Post 5, 3: the elbow, pointing north and west"
  expect hinted_post(tab) is none

  turned = "Post 5, 3: the elbow, pointing north and east"
  tab.press("space")
  expect label_at(tab, 5, 3) == turned
  tab.press("backspace")
  expect door_count(tab) == 0
  tab.press("ctrl+z")
  expect label_at(tab, 5, 3) == turned
  tab.press("ctrl+shift+z")
  expect door_count(tab) == 0
}

test "no run of clicks, keys and reloads makes the page panic" {
  set_time_limit(120s)
  tab = open_tab(each("/?floor=4", "/?floor=12", "/?floor=workshop"))
  tab.set_frame_rate(4)
  tab.run_random_steps(60)
  expect tab.texts(css("h1")) == ["The Revolving Door Hotel"]
}

test "the page fits a phone, both while installing and in a replay" {
  tab = open_tab(each("/?floor=12", "/?floor=workshop"))
  tab.resize(360, 740)
  expect not tab.overflows_horizontally(css("html"))
  skip_through_night(tab)
  expect not tab.overflows_horizontally(css("html"))
}

test "a square's button lies right over the square in the picture" {
  tab = open_tab("/?floor=workshop")
  tab.click("Palms and rooms")
  tab.click(cell(1, 1))
  (button, pot) = (tab.bounding_box(cell(1, 1)), tab.bounding_boxes(css(".pot"))[4])
  expect (button.x + button.width / 2.0 - pot.x - pot.width / 2.0).abs() < 1.0
  expect (button.y + button.height / 2.0 - pot.y - pot.height / 2.0).abs() < 1.0
}

test "a post's button lies right over the post in the picture" {
  tab = open_tab("/?floor=6")
  tab.click(css("#choose-tee"))
  tab.click(post(7, 3))
  (button, hub) = (tab.bounding_box(post(7, 3)), tab.bounding_box(css(".installed .hub")))
  expect (button.x + button.width / 2.0 - hub.x - hub.width / 2.0).abs() < 1.0
  expect (button.y + button.height / 2.0 - hub.y - hub.height / 2.0).abs() < 1.0
}
