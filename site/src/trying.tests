import test_tabs { BrowserTab, css, open_tab }
import ./helpers {
  annex_with, door_count, dotted_line, faint_door, fates, floor_with, label_at, outlook, parting,
  place_of, post, sentence, thin_wings, whole_forecast,
}
import ./rules/lobby_codes

with test_tabs

fn first_floor_with_ben_chosen() -> BrowserTab {
  tab = open_tab("/?floor=1")
  tab.press("2")
  tab
}

fn expect_elbow_is_tried(tab: BrowserTab) {
  expect faint_door(tab) == some((5, 3)) and door_count(tab) == 0
  expect outlook(tab) == "2 of 2 would find the right room."
  expect fates(tab) == ["Right room", "Ada's room → Right room"]
  expect sentence(tab) == "Ben follows Ada until the elbow turns Ben aside."
  expect parting(tab) == some((4, 2)) and thin_wings(tab) == ["5, 3: north east, by 0"]
  expect dotted_line(tab)
    == "50,250 150,250 250,250 350,250 450,250 450,350 450,450 450,550 450,650"
}

fn expect_nothing_is_tried(tab: BrowserTab) {
  expect faint_door(tab) is none and door_count(tab) == 0 and tab.is_disabled("Undo")
  expect outlook(tab) == "1 of 2 would find the right room."
  expect fates(tab) == ["Right room", "Ada's room"]
  expect sentence(tab) == "Ben follows Ada all the way."
  expect parting(tab) is none and thin_wings(tab) == []
}

test "pointing at an empty post tries a door there, and changes nothing" {
  tab = first_floor_with_ben_chosen()
  expect_nothing_is_tried(tab)
  tab.hover(post(5, 3))
  expect_elbow_is_tried(tab)
  tab.hover(css("h2"))
  expect_nothing_is_tried(tab)
  expect tab.stored_keys(:local) == []
}

test "a standing door tries nothing, nor does its ×, nor a post that would be refused" {
  tab = first_floor_with_ben_chosen()
  tab.hover(post(5, 3))
  tab.hover(post(1, 2))
  expect_nothing_is_tried(tab)

  tab.click(post(5, 3))
  expect fates(tab) == ["Right room", "Right room"] and faint_door(tab) is none
  tab.hover(post(6, 3))
  expect faint_door(tab) == some((6, 3))
  tab.hover("Remove the door at 5, 3")
  expect fates(tab) == ["Right room", "Right room"] and faint_door(tab) is none
}

test "it's the doors as they stand that are let in, whatever is being tried" {
  tab = first_floor_with_ben_chosen()
  tab.hover(post(5, 3))
  tab.press("p")
  tab.click("Skip to the end")
  expect tab.texts(css(".verdict p")) == ["1 of 2 found the right room."]
  tab.click("Back to the doors")
  expect_nothing_is_tried(tab)
  expect tab.count(css("nav .solved")) == 0
}

test "nothing is still being tried once the posts have gone" {
  tab = open_tab("/?floor=workshop")
  tab.click(css("#choose-elbow"))
  untried = whole_forecast(tab)
  tab.hover(post(4, 5))
  expect whole_forecast(tab) != untried
  tab.press_in("Palms and rooms", "enter")
  expect tab.count(css(".post")) == 0 and whole_forecast(tab) == untried
}

fn third_floor_with_cleo_chosen() -> BrowserTab {
  tab = floor_with(3, [(6, 3, "elbow", "south"), (5, 6, "elbow", "north")])
  tab.press("3")
  tab
}

fn pick_up(tab: BrowserTab, x: Int, y: Int) {
  tab.hover(post(x, y))
  tab.pointer_down()
}

test "dragging a door off the floor tries the night without it" {
  tab = third_floor_with_cleo_chosen()
  pick_up(tab, 5, 6)
  expect fates(tab) == List.filled(3, "Right room") and tab.count(css(".leaving")) == 0
  tab.point_at(css("h2"), 5.0, 5.0)
  expect fates(tab) == ["Right room", "Right room", "Right room → Ben's room"]
  expect sentence(tab) == "Cleo follows Ben all the way." and parting(tab) is none
  expect thin_wings(tab) == ["6, 3: east south, by 0"] and faint_door(tab) is none
  expect door_count(tab) == 2 and place_of(tab, ".leaving") == some((5, 6))

  promised = whole_forecast(tab)
  tab.pointer_up()
  expect door_count(tab) == 1 and whole_forecast(tab) == promised
  expect fates(tab)[2] == "Ben's room"
}

test "a drop that would be refused tries nothing, and nor does a drag that's given up" {
  tab = third_floor_with_cleo_chosen()
  untried = whole_forecast(tab)
  pick_up(tab, 5, 6)
  tab.point_at(post(6, 4), 20.0, 20.0)
  expect whole_forecast(tab) == untried and faint_door(tab) is none
  tab.point_at(post(3, 5), 20.0, 20.0)
  expect whole_forecast(tab) != untried and faint_door(tab) == some((3, 5))
  tab.press("escape")
  expect whole_forecast(tab) == untried and tab.is_disabled("Undo")
}

test "doors are numbered as they are in the night that's being tried" {
  tab = floor_with(3, [(6, 3, "elbow", "south")])
  tab.press("3")
  expect tab.texts(css(".door text")) == []
  tab.hover(post(5, 6))
  expect tab.texts(css(".installed text")) == ["1"] and tab.texts(css(".faint-door text")) == ["2"]
  expect label_at(tab, 6, 3) == "Post 6, 3: the elbow, pointing south and west"

  // Without elbow 1, the other would be just "the elbow".
  tab.click(post(5, 6))
  pick_up(tab, 6, 3)
  expect tab.texts(css(".installed text")) == ["1", "2"]
  tab.point_at(css("h2"), 5.0, 5.0)
  expect tab.texts(css(".door text")) == []
}

fn reach_post_5_3_by_keys(tab: BrowserTab) {
  tab.focus(post(2, 2))
  for key in ["right", "right", "right", "down"] { tab.press(key) }
}

test "the keyboard's focus on an empty post tries a door there, until it leaves the posts" {
  tab = first_floor_with_ben_chosen()
  reach_post_5_3_by_keys(tab)
  expect_elbow_is_tried(tab)
  tab.press("tab")
  expect_nothing_is_tried(tab)
  tab.press("shift+tab")
  expect_elbow_is_tried(tab)

  tab.press("enter")
  expect fates(tab) == ["Right room", "Right room"] and faint_door(tab) is none
  tab.press("delete")
  expect_elbow_is_tried(tab)
}

test "of the pointer and the keyboard, the one that was used last says which post is tried" {
  tab = first_floor_with_ben_chosen()
  tab.hover(post(3, 5))
  reach_post_5_3_by_keys(tab)
  expect_elbow_is_tried(tab)

  // The pointer moves without leaving its post.
  tab.point_at(post(3, 5), 30.0, 30.0)
  expect faint_door(tab) == some((3, 5))
  tab.press("right")
  expect faint_door(tab) == some((6, 3))
  tab.hover(post(1, 2))
  expect_nothing_is_tried(tab)
  tab.press("left")
  expect_elbow_is_tried(tab)
  tab.hover(css("h2"))
  expect_nothing_is_tried(tab)
}

test "choosing a guest by a key leaves the same door on trial" {
  tab = open_tab("/?floor=1")
  reach_post_5_3_by_keys(tab)
  if each(true, false) {
    tab.press("up")
    tab.hover(post(5, 3))
  }

  tab.press("2")
  expect_elbow_is_tried(tab)
}

test "a post that got the focus from a click or a tap isn't tried" {
  tab = first_floor_with_ben_chosen()
  reach_post_5_3_by_keys(tab)
  if each(true, false) { tab.click(post(5, 3)) } else { tab.tap(post(5, 3)) }
  tab.hover(css("h2"))
  tab.press("ctrl+z")
  expect tab.is_focused(post(5, 3)) and door_count(tab) == 0
  expect faint_door(tab) is none and fates(tab) == ["Right room", "Ada's room"]
}

test "a door can be tried on a night of a thousand beats" {
  tab = annex_with(lobby_codes.undecided)
  tab.press("5")
  tab.hover(post(4, 7))
  promised = whole_forecast(tab)
  tab.click(post(4, 7))
  expect whole_forecast(tab) == promised
  tab.press("p")
  expect tab.attribute("Beat", "max") == "1000"
}
