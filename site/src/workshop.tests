import test_tabs { BrowserTab, css, open_tab }
import ./helpers { beat_shown, cell, door_count, pick_out, post, skip_through_night, whereabouts }

with test_tabs

fn furnish(tab: BrowserTab, cells: [(Int, Int)]) {
  tab.click("Palms and rooms")
  for (x, y) in cells { tab.click(cell(x, y)) }
}

fn install_elbow(tab: BrowserTab, x: Int, y: Int) {
  tab.click("Doors")
  tab.click(css("#choose-elbow"))
  tab.click(post(x, y))
}

test "palms and rooms can be added and taken away, and outlast a reload" {
  tab = open_tab("/?floor=workshop")
  expect tab.count(css(".palm")) == 4 and not tab.is_visible("Hint")
  furnish(tab, [(2, 0), (6, 6), (4, 2), (6, 7), (10, 4), (6, 1)])
  tab.click("Undo")
  tab.reload()
  expect tab.count(css(".palm")) == 5
  expect tab.texts(css(".walker")) == ["A", "B", "C"]
  expect tab.attribute(css(".room.guest-2"), "transform") == "translate(250 50)"
}

test "the keys open rooms along the wall, up to six, and the way in stays clear" {
  tab = open_tab("/?floor=workshop")
  furnish(tab, [(1, 4)])
  expect tab.texts(css(".advice")) == ["The way in has to stay clear."]
  tab.click(cell(1, 0))
  expect tab.attribute(cell(1, 0), "aria-label") == "Square 1, 0: Dev's room"
  for key in ["left", "up"] {
    tab.press(key)
    expect tab.is_focused(cell(1, 0))
  }

  for _ in 0..3 {
    tab.press("right")
    tab.press("enter")
  }

  expect tab.attribute(cell(3, 0), "aria-label") == "Square 3, 0: Finn's room"
  expect tab.attribute(cell(4, 0), "aria-label") == "Square 4, 0: wall"
  expect tab.texts(css(".advice")) == ["The coach holds only six guests, so six rooms is the most."]
}

test "a room can't be opened behind a door" {
  tab = open_tab("/?floor=workshop")
  install_elbow(tab, 6, 1)
  furnish(tab, [(6, 0)])
  expect tab.is_visible("That would have a door swinging across a doorway.")
  expect tab.count(css(".room")) == 3 and door_count(tab) == 1
}

test "gates whose circles just miss are told that they share a square" {
  tab = open_tab("/?floor=workshop")
  tab.click(post(4, 2))
  tab.click(post(7, 5))
  expect door_count(tab) == 1
  expect tab.texts(css(".advice"))
    == ["That's too close to another door. Their circles can't share a square."]
}

test "only the workshop can be furnished, and not a floor" {
  tab = open_tab("/?floor=workshop")
  furnish(tab, [])
  tab.click("Floor 1")
  expect tab.count(css(".square")) == 0 and tab.is_visible("Hint")
}

test "guests who found different rooms can be given them" {
  // Bricking up Ada's room and opening it again makes it Cleo's.
  tab = open_tab("/?floor=workshop")
  furnish(tab, [(10, 4), (10, 4)])
  install_elbow(tab, 4, 5)
  skip_through_night(tab)
  expect whereabouts(tab) == ["In Cleo's room", "In Ada's room", "In Ada's room"]
  expect not tab.is_visible("Give each guest the room that they found")

  tab.click("Back to the doors")
  furnish(tab, [(7, 8)])
  skip_through_night(tab)
  tab.click("Give each guest the room that they found")
  expect tab.texts(css(".verdict h3")) == ["Sweet dreams"]
  expect tab.attribute(css(".room.guest-0"), "transform") == "translate(1050 450)"
}

test "a solved lobby can be sent to a friend, who gets the doors but not the answer" {
  tab = open_tab("/?floor=workshop")
  furnish(tab, [(7, 8)])
  install_elbow(tab, 4, 5)
  expect not tab.is_visible("Copy it as a puzzle")
  skip_through_night(tab)
  tab.click("Copy it as a puzzle")
  link = tab.copied() else panic("nothing was copied")
  expect link.starts_with("http") and link.ends_with("/?puzzle=k4d8e5i5e2i2-e")
  expect tab.attribute("Try it", "href") == "?puzzle=k4d8e5i5e2i2-e"

  friend = open_tab("/?puzzle=k4d8e5i5e2i2-e", browser: "friend")
  expect friend.texts(css(".room")) == ["Ada", "Ben"] and door_count(friend) == 0
  expect friend.texts(css(".shape b")) == ["Elbow"]
    and friend.texts(css(".shape small")) == ["1 left"]
  friend.click(post(4, 5))
  skip_through_night(friend)
  expect friend.is_visible("Make one to send back")
}

test "a lobby that needs no doors isn't offered as a puzzle" {
  tab = open_tab("/?floor=workshop")
  furnish(tab, [(7, 8), (3, 8)])
  skip_through_night(tab)
  expect tab.is_visible("It needs a door or two before it's a puzzle.")
}

test "a guest who's shut in on the mat makes a loop, with the rest still waiting" {
  tab = open_tab("/?floor=workshop")
  furnish(tab, [(1, 3), (2, 4), (1, 5)])
  skip_through_night(tab)
  expect tab.texts(css(".verdict h3")) == ["An endless loop"] and beat_shown(tab) == 8
  expect whereabouts(tab) == ["Going in circles", "Waiting", "Waiting"]
  expect tab.texts(css(".blame span")) == ["No door changed Ada's way."]

  pick_out(tab, 2)
  expect tab.texts(css(".blame span")) == ["No door changed Cleo's way."]
  expect tab.count(css(".entry")) == 0
}

test "a damaged link says so, and opens a floor" {
  tab = open_tab("/?puzzle=k4d-e")
  expect tab.is_visible("That puzzle's link is damaged, so here's one of ours.")
  expect tab.texts(css("h2")) == ["After You"]
}
