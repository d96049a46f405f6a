import test_tabs { BrowserTab, css, open_tab }
import ./helpers {
  annex_with, cell, fates, floor_with, parting, pick_out, sentence, skip_through_night,
}
import ./rules/lobby_codes

with test_tabs

fn told_of(tab: BrowserTab, key: Str) -> (Text, (Int, Int)?) {
  tab.press(key)
  (sentence(tab), parting(tab))
}

test "with no doors, Ada leads and each of the rest follows the nearest ahead" {
  expect told_of(open_tab("/?floor=1"), "1") == ("Ada leads the way.", none)
  expect told_of(open_tab("/?floor=1"), "2") == ("Ben follows Ada all the way.", none)

  tab = open_tab("/?floor=workshop")
  expect told_of(tab, "3") == ("Cleo follows Ben all the way.", none)
  tab.click("Palms and rooms")
  tab.click(cell(7, 8))
  expect sentence(tab) == "Ada leads the way."
}

test "a guest follows until a door turns them aside" {
  tab = floor_with(3, [(6, 3, "elbow", "south"), (5, 6, "elbow", "north")])
  expect told_of(tab, "3") == ("Cleo follows Ben until elbow 2 turns Cleo aside.", some((5, 5)))
  expect tab.count(css(".parting.guest-2")) == 1
}

test "a guest follows whoever they match for longest, who may not be just ahead" {
  tab = floor_with(9, [(4, 4, "tee", "north")])
  expect fates(tab) == ["Cleo's room", "Dev's room", "Right room", "Right room"]
  expect told_of(tab, "2")
    == ("Ben follows Ada, but goes on where the tee had turned Ada aside.", some((3, 3)))
  expect told_of(tab, "3") == ("Cleo follows Ada all the way.", none)
  expect told_of(tab, "4") == ("Dev follows Ben all the way.", none)
}

test "a bump into another guest parts a follower from their leader, whichever of the two it stops" {
  tab = floor_with(3, [(8, 4, "elbow", "south")])
  expect told_of(tab, "2") == ("Ben follows Ada until Ben bumps into Ada.", some((6, 3)))
  expect told_of(tab, "3")
    == ("Cleo follows Ada, but goes on where Ada had bumped into Ben.", some((7, 3)))
}

test "a guest may still be following at the night's end, or never get in" {
  expect told_of(annex_with("c0d0"), "2")
    == ("Ben is still following Ada when the night ends.", none)
  expect told_of(annex_with(lobby_codes.shut_in), "2") == ("Ben never gets in.", none)
}

test "in a replay, a guest's sentence is beneath their blame" {
  tab = floor_with(5, [(5, 3, "bar", "north")])
  skip_through_night(tab)
  pick_out(tab, 1)
  expect tab.texts(css(".picked-out > p"))
    == ["No door changed Ben's way.", "Ben follows Ada until Ben bumps into Ada."]
}

test "in a replay, there's no sentence beneath Ada's blame, or for a guest who isn't astray" {
  tab = floor_with(1, [(5, 3, "elbow", "north")])
  skip_through_night(tab)
  expect tab.count(css(".picked-out.guest-0 .blame")) == 1 and sentence(tab) == ""
  pick_out(tab, 1)
  expect sentence(tab) == ""
}
