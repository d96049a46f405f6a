import test_tabs { BrowserTab, css, open_tab }
import ./helpers { door_count, label_at, post }

with test_tabs

fn with_elbow_at_3_3() -> BrowserTab {
  tab = open_tab("/?floor=3")
  tab.click(post(3, 3))
  tab
}

test "a drag moves a door without turning it or installing another, as one step" {
  tab = with_elbow_at_3_3()
  tab.drag(post(3, 3), post(6, 5))
  expect door_count(tab) == 1
  expect label_at(tab, 6, 5) == "Post 6, 5: the elbow, pointing north and west"
  tab.click(post(6, 5))
  expect label_at(tab, 6, 5) == "Post 6, 5: the elbow, pointing north and east"
  tab.click("Undo")
  tab.click("Undo")
  expect label_at(tab, 3, 3) == "Post 3, 3: the elbow, pointing north and west"
}

test "a drop on another door is refused, and a drop outside removes the door" {
  tab = with_elbow_at_3_3()
  tab.click(post(6, 5))
  tab.drag(post(3, 3), post(6, 5))
  expect tab.is_visible("That's too close to another door. Their circles can't share a square.")
  expect label_at(tab, 3, 3) == "Post 3, 3: elbow 1, pointing north and west"
  tab.drag(post(3, 3), css("h2"))
  expect door_count(tab) == 1 and label_at(tab, 3, 3) == "Post 3, 3"
}

test "Escape gives up a drag" {
  tab = with_elbow_at_3_3()
  tab.hover(post(3, 3))
  tab.pointer_down()
  tab.point_at(post(5, 2), 20.0, 20.0)
  expect tab.attribute(css(".door.faint-door"), "transform") == "translate(500 200)"
  tab.press("escape")
  tab.pointer_up()
  expect door_count(tab) == 1
  expect label_at(tab, 3, 3) == "Post 3, 3: the elbow, pointing north and west"
}

test "a finger can drag a door, and then tap it" {
  tab = with_elbow_at_3_3()
  cell = tab.bounding_box(post(3, 3)).width
  tab.finger_down(post(3, 3), cell / 2.0, cell / 2.0)
  tab.finger_move(post(3, 3), cell * 2.5, cell / -2.0)
  tab.finger_up()
  tab.tap(post(5, 2))
  expect door_count(tab) == 1
  expect label_at(tab, 5, 2) == "Post 5, 2: the elbow, pointing north and east"
}

test "a drag that's cut short by the replay is forgotten" {
  tab = with_elbow_at_3_3()
  tab.hover(post(3, 3))
  tab.pointer_down()
  tab.point_at(post(5, 2), 20.0, 20.0)
  tab.press("p")
  tab.pointer_up()
  tab.click("Back to the doors")
  expect tab.count(css(".door.faint-door")) == 0
}
