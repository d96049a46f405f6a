import test_tabs { BrowserTab, css, open_tab }
import ./helpers {
  annex_with, cell, dotted_line, fates, floor_with, outlook, post, skip_through_night, thin_wings,
}
import ./rules/lobby_codes

with test_tabs

test "the forecast says where each guest would end up, and solves no floor" {
  tab = open_tab("/?floor=1")
  expect outlook(tab) == "1 of 2 would find the right room."
  expect tab.texts(css(".forecast li b")) == ["Ada", "Ben"]
  expect fates(tab) == ["Right room", "Ada's room"]

  tab.click(post(5, 3))
  expect outlook(tab) == "2 of 2 would find the right room."
  expect fates(tab) == ["Right room", "Right room"]
  tab.reload()
  expect tab.count(css("nav .solved")) == 0

  tab.click(post(5, 3))
  expect fates(tab) == ["Ben's room", "Right room"]
}

test "a guest who's still out is in an endless loop, or else undecided" {
  expect fates(floor_with(3, [(8, 4, "elbow", "south")]))
    == ["Endless loop", "Right room", "Endless loop"]
  expect fates(annex_with(lobby_codes.undecided)) == List.filled(5, "Undecided")
  expect fates(annex_with(lobby_codes.shut_in)) == ["Endless loop", "Endless loop"]
}

test "the forecast is in both of the workshop's tabs" {
  tab = open_tab("/?floor=workshop")
  expect fates(tab) == ["Right room", "Ada's room", "Ada's room"]
  tab.click("Palms and rooms")
  tab.click(cell(2, 0))
  expect outlook(tab) == "1 of 4 would find the right room."
  expect fates(tab) == ["Right room", "Ada's room", "Ada's room", "Ada's room"]
}

fn chosen(tab: BrowserTab) -> List<Text> { tab.texts(css(".prospect[aria-pressed=true] b")) }

test "a click or a key chooses a guest, whose walk becomes the dotted line, in their color" {
  tab = floor_with(1, [(5, 3, "elbow", "west")])
  expect chosen(tab) == ["Ada"] and tab.count(css(".dotted-line.guest-0")) == 1
  if each(true, false) { tab.click(css("#choose-1")) } else { tab.press("2") }
  expect chosen(tab) == ["Ben"] and tab.count(css(".dotted-line.guest-1")) == 1
  expect dotted_line(tab)
    == "50,250 150,250 250,250 350,250 450,250 450,350 450,450 450,550 450,650"

  // There's no third guest on this floor.
  tab.press("3")
  expect chosen(tab) == ["Ben"] and tab.is_disabled("Undo")
}

test "the chosen guest survives edits, Undo and replays, but not a change of place" {
  tab = open_tab("/?floor=12")
  tab.press("6")
  tab.click(post(3, 4))
  tab.click("Undo")
  skip_through_night(tab)
  tab.press("2")
  tab.click("Back to the doors")
  expect chosen(tab) == ["Finn"]

  tab.press("2")
  tab.click("Floor 11")
  expect chosen(tab) == ["Ada"]
  tab.press("2")
  tab.back()
  expect chosen(tab) == ["Ada"]
}

test "the chosen guest goes back to Ada when their name leaves the list, and stays there" {
  tab = open_tab("/?floor=workshop")
  tab.click("Palms and rooms")
  tab.click(css("#choose-2"))
  expect tab.count(css(".dotted-line.guest-2")) == 1
  tab.click(cell(7, 8))
  expect fates(tab).size == 2 and chosen(tab) == ["Ada"]
  tab.click("Undo")
  expect fates(tab).size == 3 and chosen(tab) == ["Ada"]
  tab.press("3")
  tab.click("Redo")
  expect chosen(tab) == ["Ada"]

  // When Ben's room is bricked up, Cleo's becomes his, so it's her name that goes.
  tab.click("Undo")
  tab.press("2")
  tab.click(cell(3, 8))
  expect chosen(tab) == ["Ben"]
}

test "the chosen guest goes back to Ada when another tab bricks up their room" {
  (first, second) = (open_tab("/?floor=workshop"), open_tab("/?floor=workshop"))
  first.press("3")
  second.click("Palms and rooms")
  second.click(cell(7, 8))
  expect fates(first).size == 2 and chosen(first) == ["Ada"]
}

test "a guest who never gets in has no dotted line" {
  tab = annex_with(lobby_codes.shut_in)
  expect dotted_line(tab) == "50,450 150,450"
  tab.press("2")
  expect dotted_line(tab) is none
}

test "each door is drawn as the guest will find it, in the color of whoever last turned it" {
  tab = floor_with(3, [(6, 3, "elbow", "south"), (5, 6, "elbow", "north")])
  expect thin_wings(tab) == []
  tab.press("3")
  expect thin_wings(tab) == ["6, 3: east south, by 0", "5, 6: north west, by 1"]
  expect tab.texts(css(".thin-wings text")) == ["A", "A", "B", "B"]
  expect tab.attribute(css(".thin-wings .toward-south .edge"), "d") == "M0 19L0 80"
  expect tab.attribute(css(".thin-wings .toward-west .edge"), "d") == "M-19 0L-80 0"
}

test "a door that has been turned and turned back has no thin wings" {
  tab = floor_with(9, [(4, 4, "tee", "north")])
  tab.press("3")
  expect thin_wings(tab) == []
  tab.press("4")
  expect thin_wings(tab) == ["4, 4: north south west, by 2"]
}
