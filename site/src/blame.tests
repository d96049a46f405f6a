import test_tabs { BrowserTab, css, open_tab, wait }
import ./helpers { post, skip_through_night }

with test_tabs

fn blame_shown(tab: BrowserTab) -> List<Text> { tab.texts(css(".blame span")) }
fn label_shown(tab: BrowserTab) -> List<Text> { tab.texts(css(".accusation")) }

// The fourth floor with only its tee. Ada turns it at beat 2, and it turns Ben aside at beat 5. He
// swings it back at beat 6 on his way to his own room, so at beat 8 it lets Cleo follow Ada.
fn night_with_only_the_tee() -> BrowserTab {
  tab = open_tab("/?floor=4")
  tab.click(css("#pick-tee"))
  tab.click(post(2, 3))
  skip_through_night(tab)
  tab
}

test "the end picks out the lost guest, the door that misled her and who turned it" {
  tab = night_with_only_the_tee()
  expect tab.texts(css(".whereabouts"))
    == ["In the right room", "In the right room", "In Ada's room"]
  expect blame_shown(tab) == ["At beat 8, the tee let Cleo by. Ben had turned it at beat 6."]
  expect tab.texts(css(".accusation.guest-1")) == ["Ben turned it at beat 6"]
  expect (tab.attribute(css(".halo"), "cx"), tab.attribute(css(".halo"), "cy"))
    == (some("200"), some("300"))
  expect tab.count(css(".thread.faded")) == 1 and tab.count(css(".thread.faded.guest-0")) == 1
  expect tab.texts(css(".room-badge")) == ["?", "✓"]
}

test "Show me replays the turn, and stops when it has done its harm" {
  tab = night_with_only_the_tee()
  tab.click("Show me")
  expect tab.value("Beat") == "4" and label_shown(tab) == []
  wait(10s)
  expect tab.value("Beat") == "8" and label_shown(tab) == ["Ben turned it at beat 6"]
}

test "a door's hub has the color of the last guest to turn it" {
  tab = night_with_only_the_tee()
  for (beat, color) in [
    (1, "nobody"), (2, "guest-0"), (5, "guest-0"), (6, "guest-1"), (8, "guest-2"),
  ] {
    tab.type("Beat", "{beat}")
    expect tab.count(css(".board .door.{color}")) == 1
  }
}

test "a guest's diary goes to each beat, and the palm that jams is ringed" {
  tab = night_with_only_the_tee()
  tab.click(css("#follow-1"))
  expect blame_shown(tab) == [] and label_shown(tab) == []
  expect tab.texts(css(".entry")) == [
    "4 Ben comes in.",
    "5 A palm jams the tee, so Ben turns right.",
    "6 Ben pushes the tee a quarter turn counterclockwise.",
    "10 Ben finds the right room.",
  ]

  expect tab.count(css(".jam")) == 0
  tab.click("5 A palm jams the tee, so Ben turns right.")
  wait(2s)
  expect tab.attribute(css(".jam"), "transform") == "translate(250 350)"
}

test "no guest is blamed for the player's own doing" {
  tab = open_tab("/")
  skip_through_night(tab)
  expect blame_shown(tab) == ["No door changed Ben's way."] and label_shown(tab) == []

  tab.click("Back to the doors")
  tab.click(post(5, 3))
  tab.click(post(5, 3))
  skip_through_night(tab)
  expect blame_shown(tab)
    == ["At beat 5, the elbow turned Ada aside. It was just as you had installed it."]
  expect label_shown(tab) == ["As you installed it"]
}

test "the door that's blamed is the one that did it, and not another" {
  tab = open_tab("/?floor=4")
  tab.click(post(5, 5))
  tab.click(post(2, 3))
  skip_through_night(tab)
  expect blame_shown(tab) == ["At beat 8, the tee let Cleo by. Ben had turned it at beat 6."]
  expect tab.attribute(css(".halo"), "cx") == "200"
}

test "guests are drawn in the rooms that they found, and a lone stranger gets no tick" {
  // Ada turns the elbow and walks on to her own room, and Ben is turned into Cleo's, as is Cleo.
  tab = open_tab("/?floor=4")
  tab.click(post(7, 3))
  tab.click("Let them in")
  tab.type("Beat", "14")
  expect tab.texts(css(".whereabouts")) == ["In the right room", "In Cleo's room", "Walking south"]
  expect tab.attribute(css(".walker.guest-1"), "transform") == "translate(650 674) scale(0.80)"
  expect tab.texts(css(".room-badge")) == ["✓", "?"]
}

test "of several detours, the last that somebody else caused is the one that's shown" {
  // An elbow that Ada turned sends Cleo south at beat 14. The tee lets her by at beat 19, thanks to
  // Ben, and turns her aside at beat 22, which is her own doing.
  doors = [(8, 2, "elbow", "south"), (5, 5, "elbow", "north"), (7, 7, "tee", "east")].map(
    ((
      x,
      y,
      shape,
      facing,
    )) => "\{\"post\":\{\"x\":{x},\"y\":{y}},\"shape\":\"{shape}\",\"facing\":\"{facing}\"}"
  )
  tab = open_tab("/?floor=11")
  tab.store(:local, "revolving-door-hotel", `{"doors":{"floor-11":[` + doors.join(",") + "]}}")
  tab.reload()
  skip_through_night(tab)
  expect blame_shown(tab) == ["At beat 19, the tee let Cleo by. Ben had turned it at beat 17."]
  expect tab.texts(css(".accusation.guest-1")) == ["Ben turned it at beat 17"]
  expect (tab.attribute(css(".halo"), "cx"), tab.attribute(css(".halo"), "cy"))
    == (some("700"), some("700"))
}
