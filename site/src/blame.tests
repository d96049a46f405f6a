import test_tabs { BrowserTab, css, open_tab, wait }
import ./helpers {
  SavedDoor, beat_shown, floor_with, news, pick_out, post, skip_through_night, whereabouts,
}

with test_tabs

fn blame_shown(tab: BrowserTab) -> List<Text> { tab.texts(css(".blame span")) }
fn label_shown(tab: BrowserTab) -> List<Text> { tab.texts(css(".accusation")) }

fn line_for_beat(tab: BrowserTab, beat: Int) -> List<Text> {
  tab.texts(css(".entry")).filter(line => line.starts_with("{beat} "))
}

fn night_with(floor: Int, doors: [SavedDoor]) -> BrowserTab {
  tab = floor_with(floor, doors)
  skip_through_night(tab)
  tab
}

// The fourth floor with only its tee. Ada turns it at beat 2, and it turns Ben aside at beat 5. He
// swings it back at beat 6 on his way to his own room, so at beat 8 it lets Cleo follow Ada.
fn night_with_only_the_tee() -> BrowserTab {
  tab = open_tab("/?floor=4")
  tab.click(css("#choose-tee"))
  tab.click(post(2, 3))
  skip_through_night(tab)
  tab
}

test "the end picks out the lost guest, the door that misled her and who turned it" {
  tab = night_with_only_the_tee()
  expect whereabouts(tab) == ["In the right room", "In the right room", "In Ada's room"]
  expect blame_shown(tab) == ["At beat 8, the tee let Cleo by. Ben had turned it at beat 6."]
  expect tab.texts(css(".accusation.guest-1")) == ["Ben turned it at beat 6"]
  expect (tab.attribute(css(".halo"), "cx"), tab.attribute(css(".halo"), "cy"))
    == (some("200"), some("300"))
  expect tab.count(css(".thread.faded")) == 1 and tab.count(css(".thread.faded.guest-0")) == 1
  expect tab.texts(css(".room-badge")) == ["?", "✓"]
}

test "a click on the guest who's picked out picks out nobody, even at the end again" {
  tab = night_with_only_the_tee()
  expect tab.count(css(".picked-out.guest-2 .story")) == 1
  expect tab.count(css(".halo")) == 1 and tab.count(css(".thread.faded")) == 1
  signs_of_picking_out = css(".picked-out, .story, .halo, .thread.faded")
  tab.click(css("#pick-out-2"))
  expect tab.count(signs_of_picking_out) == 0
  tab.type("Beat", "0")
  expect news(tab) == ["The coach has arrived."]
  tab.click("Skip to the end")
  expect tab.count(signs_of_picking_out) == 0
}

test "Show me replays the turn, and stops when it has done its harm" {
  tab = night_with_only_the_tee()
  tab.click("Show me")
  expect beat_shown(tab) == 4 and label_shown(tab) == []
  wait(10s)
  expect beat_shown(tab) == 8 and label_shown(tab) == ["Ben turned it at beat 6"]
}

test "a door's hub has the color of the last guest to turn it" {
  tab = night_with_only_the_tee()
  for (beat, color) in [
    (1, "nobody"), (2, "guest-0"), (5, "guest-0"), (6, "guest-1"), (8, "guest-2"),
  ] {
    tab.type("Beat", "{beat}")
    expect tab.count(css(".board .door.{color}")) == 1
  }
}

test "a guest's story goes to each beat, and the palm that jams is ringed" {
  tab = night_with_only_the_tee()
  pick_out(tab, 1)
  expect blame_shown(tab) == [] and label_shown(tab) == []
  expect tab.texts(css(".entry")) == [
    "4 Ben comes in.",
    "5 A palm jams the tee, so Ben turns right.",
    "6 Ben pushes the tee a quarter turn counterclockwise.",
    "10 Ben finds the right room.",
  ]

  expect tab.count(css(".jam")) == 0
  tab.click("5 A palm jams the tee, so Ben turns right.")
  wait(2s)
  expect tab.attribute(css(".jam"), "transform") == "translate(250 350)"
}

test "no guest is blamed for the player's own doing" {
  tab = open_tab("/")
  skip_through_night(tab)
  expect blame_shown(tab) == ["No door changed Ben's way."] and label_shown(tab) == []

  tab.click("Back to the doors")
  tab.click(post(5, 3))
  tab.click(post(5, 3))
  skip_through_night(tab)
  expect blame_shown(tab)
    == ["At beat 5, the elbow turned Ada aside. It was just as you had installed it."]
  expect label_shown(tab) == ["As you installed it"]
}

test "the door that's blamed is the one that did it, and not another" {
  tab = open_tab("/?floor=4")
  tab.click(post(5, 5))
  tab.click(post(2, 3))
  skip_through_night(tab)
  expect blame_shown(tab) == ["At beat 8, the tee let Cleo by. Ben had turned it at beat 6."]
  expect tab.attribute(css(".halo"), "cx") == "200"
}

test "guests are drawn in the rooms that they found, and a lone stranger gets no tick" {
  // Ada turns the elbow and walks on to her own room, and Ben is turned into Cleo's, as is Cleo.
  tab = open_tab("/?floor=4")
  tab.click(post(7, 3))
  tab.click("Let them in")
  tab.type("Beat", "14")
  expect whereabouts(tab) == ["In the right room", "In Cleo's room", "Walking south"]
  expect tab.attribute(css(".walker.guest-1"), "transform") == "translate(650 674) scale(0.80)"
  expect tab.texts(css(".room-badge")) == ["✓", "?"]
}

test "of several detours, the last that somebody else caused is the one that's shown" {
  // The tee lets Cleo by at beat 9, thanks to Ben, and the gate at beat 19, thanks to Ada. The tee
  // lets her by again at beat 24, which is her own doing.
  tab = night_with(6, [(8, 7, "gate", "north"), (3, 6, "tee", "west")])
  pick_out(tab, 2)
  expect blame_shown(tab) == ["At beat 19, the gate let Cleo by. Ada had turned it at beat 8."]
  expect tab.texts(css(".accusation.guest-0")) == ["Ada turned it at beat 8"]
  expect (tab.attribute(css(".halo"), "cx"), tab.attribute(css(".halo"), "cy"))
    == (some("800"), some("700"))
}

test "a door that the guest had turned herself is somebody else's doing if they're in its way" {
  // An elbow that Ada turned sends Cleo south at beat 14. The tee lets her by at beat 19, thanks to
  // Ben, and turns her aside at beat 22.
  tab = night_with(11, [(8, 2, "elbow", "south"), (5, 5, "elbow", "north"), (7, 7, "tee", "east")])
  expect blame_shown(tab) == [
    "At beat 22, the tee turned Cleo aside, because Dev was in its sweep. Cleo had turned it at beat 19.",
  ]

  expect tab.texts(css(".accusation.guest-3")) == ["Dev was in its sweep"]
  expect (tab.attribute(css(".halo"), "cx"), tab.attribute(css(".halo"), "cy"))
    == (some("700"), some("700"))
}

test "a guest in the sweep isn't named if a palm is in it too" {
  // Dev is in the sweep of Eva's push.
  tab = night_with(12, [(6, 4, "tee", "east"), (4, 8, "elbow", "west")])
  pick_out(tab, 4)
  expect blame_shown(tab)
    == ["At beat 18, the tee turned Eva aside. It was just as you had installed it."]
  expect label_shown(tab) == ["As you installed it"]
  expect line_for_beat(tab, 18) == ["18 A palm jams the tee, so Eva turns right."]
  tab.type("Beat", "18")
  expect tab.attribute(css(".jam"), "transform") == "translate(650 450)"
}

test "a guest who has hold of the door isn't named if a palm would have jammed it anyway" {
  // Ada has hold of elbow 1 when Dev pushes it.
  tab = night_with(12, [(3, 4, "elbow", "west"), (7, 4, "elbow", "north")])
  pick_out(tab, 3)
  expect blame_shown(tab) == ["At beat 12, elbow 1 turned Dev aside. Ada had turned it at beat 3."]
  expect tab.texts(css(".accusation.guest-0")) == ["Ada turned it at beat 3"]
  expect line_for_beat(tab, 12) == ["12 A palm jams elbow 1, so Dev turns right."]

  // Ada's own push jams on Dev, so he's marked as well as the palm.
  tab.type("Beat", "12")
  expect tab.count(css(".jam")) == 2
  expect tab.count(css(".jam[transform='translate(250 350)']")) == 1
  expect tab.count(css(".jam[transform='translate(350 450)']")) == 1
}

test "a wall that stops two guests in one beat is marked once" {
  tab = night_with(6, [(1, 2, "gate", "east"), (4, 6, "tee", "east")])
  tab.type("Beat", "17")
  expect news(tab).count(line => line.starts_with("The wall jams the gate")) == 2
  expect tab.count(css(".jam")) == 1
  expect tab.attribute(css(".jam"), "transform") == "translate(150 50)"
}

test "a guest who had hold of the door is blamed" {
  tab = night_with(6, [(9, 6, "tee", "north")])
  pick_out(tab, 2)
  expect blame_shown(tab) == [
    "At beat 17, the tee turned Cleo aside, because Ada had hold of it. Cleo had turned it at beat 15.",
  ]

  expect tab.texts(css(".accusation.guest-0")) == ["Ada had hold of it"]
  expect line_for_beat(tab, 17)
    == ["17 Ada arrived earlier and has hold of the tee, so Cleo turns right."]
  expect tab.count(css(".thread.faded")) == 1 and tab.count(css(".thread.faded.guest-1")) == 1
}

test "a guest who was in the door's sweep is blamed" {
  tab = night_with(3, [(6, 4, "elbow", "south"), (8, 5, "elbow", "south")])
  pick_out(tab, 0)
  expect blame_shown(tab) == [
    "At beat 12, elbow 1 turned Ada aside, because Cleo was in its sweep. It was just as you had installed it.",
  ]

  expect tab.texts(css(".accusation.guest-2")) == ["Cleo was in its sweep"]
  expect line_for_beat(tab, 12) == ["12 Cleo is in the sweep of elbow 1, so Ada turns right."]
  expect tab.texts(css(".verdict p")) == [
    "At beat 44, every guest and door is exactly as at beat 22, so those 22 beats will repeat for ever.",
  ]
}

test "a guest in the way outranks an earlier door that somebody else had turned" {
  // The tee lets Ben by at beat 10, thanks to Ada.
  tab = night_with(6, [(7, 6, "tee", "north"), (7, 3, "gate", "east")])
  pick_out(tab, 1)
  expect blame_shown(tab) == [
    "At beat 23, the gate turned Ben aside, because Ada was in its sweep. It was just as you had installed it.",
  ]

  expect tab.texts(css(".accusation.guest-0")) == ["Ada was in its sweep"]
  expect ["cx", "cy", "r"].map(name => tab.attribute(css(".halo"), name))
    == [some("700"), some("300"), some("200")]
}
