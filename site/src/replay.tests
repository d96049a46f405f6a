import test_tabs { BrowserTab, css, open_tab, wait }
import ./helpers { beat_shown, door_count, post }

with test_tabs

// On the first floor, Ada turns the elbow at beat 5, and it turns Ben aside at beat 8.
fn start_solved_night() -> BrowserTab {
  tab = open_tab("/")
  tab.click(post(5, 3))
  tab.click("Let them in")
  tab
}

fn thread(tab: BrowserTab, who: Int) -> Text? {
  tab.attribute(css(".thread.guest-{who} polyline"), "points")
}

test "each guest leaves a thread along the way that they went" {
  tab = start_solved_night()
  wait(5s)
  expect beat_shown(tab) == 12 and tab.is_visible("Play")
  expect thread(tab, 0) == "50,250 150,250 250,250 350,250 450,250 550,250 650,250 750,250 850,250"
  expect thread(tab, 1) == "50,250 150,250 250,250 350,250 450,250 450,350 450,450 450,550 450,650"
}

test "winding back shows the guests, threads and doors as they were" {
  tab = start_solved_night()
  tab.type("Beat", "5")
  expect tab.attribute(css(".walker.guest-0"), "transform") == "translate(550 250) scale(1.00)"
  expect tab.attribute(css(".door .brass"), "d") == "M0 0l0 -88M0 0l88 0"
  expect thread(tab, 1) == "50,250 150,250 250,250"

  tab.click("Back a beat")
  expect tab.attribute(css(".walker.guest-0"), "transform") == "translate(450 250) scale(1.00)"
  expect tab.attribute(css(".door .brass"), "d") == "M0 0l0 -88M0 0l-88 0"
  expect thread(tab, 1) == "50,250 150,250"
}

test "a door swings the way that it's pushed" {
  tab = start_solved_night()
  tab.type("Beat", "4")
  tab.click("Forward a beat")
  wait(180ms)
  turn = tab.attribute(css(".door .wings"), "transform") else ""
  expect turn.starts_with("rotate(-")
  wait(1s)
  expect tab.attribute(css(".door .wings"), "transform") == "rotate(0)" and beat_shown(tab) == 5
}

test "a pause finishes the beat, and quick steps are all counted" {
  tab = start_solved_night()
  wait(500ms)
  tab.click("Pause")
  wait(2s)
  expect tab.attribute(css(".walker.guest-0"), "transform") == "translate(250 250) scale(1.00)"
  for _ in 0..3 { tab.click("Forward a beat") }
  wait(2s)
  expect beat_shown(tab) == 5
}

test "Play starts again from the end, at the chosen speed" {
  tab = start_solved_night()
  tab.click("Skip to the end")
  expect tab.is_disabled("Forward a beat")
  tab.click("Speed: 1×")
  tab.click("Play")
  wait(1s)
  expect beat_shown(tab) == 7
}

test "the speed goes round 1×, 2× and 5×, and is kept on another floor but not after a reload" {
  tab = start_solved_night()
  for speed in ["2×", "5×", "1×", "2×"] {
    tab.click(css(".speed"))
    expect tab.texts(css(".speed")) == [speed]
  }

  tab.click("Floor 2")
  tab.click("Let them in")
  expect tab.texts(css(".speed")) == ["2×"]
  tab.reload()
  tab.click("Let them in")
  expect tab.texts(css(".speed")) == ["1×"]
}

test "going back in the middle of a night finds the doors as they were installed" {
  tab = start_solved_night()
  wait(2s)
  tab.click("Back to the doors")
  wait(5s)
  expect door_count(tab) == 1
  expect tab.attribute(css(".installed .brass"), "d") == "M0 0l0 -88M0 0l-88 0"
  tab.click("Let them in")
  expect beat_shown(tab) == 0
}

test "a door that's pushed counterclockwise swings that way, and guests face the way they're going" {
  // Ben is turned south by the tee at beat 5, and pushes it back at beat 6.
  tab = open_tab("/?floor=4")
  tab.click(css("#choose-tee"))
  tab.click(post(2, 3))
  tab.click("Let them in")
  tab.type("Beat", "5")
  expect tab.attribute(css(".walker.guest-0 .body"), "transform") == "rotate(0)"
  expect tab.attribute(css(".walker.guest-1 .body"), "transform") == "rotate(90)"

  // The door is drawn as it will end up, less the part of the turn that's still to come.
  tab.click("Forward a beat")
  wait(180ms)
  turn = tab.attribute(css(".door .wings"), "transform") else ""
  degrees = turn.replace("rotate(", "").replace(")", "").to_int() else panic("it isn't an angle")
  expect 30 < degrees < 70
}

test "keys start, step and leave a replay, and can't change the doors during one" {
  tab = open_tab("/")
  tab.click(post(5, 3))
  tab.press("p")
  wait(500ms)
  for key in ["p", ".", ".", ",", "ctrl+z"] {
    tab.press(key)
    wait(1s)
  }

  expect beat_shown(tab) == 3
  tab.press("escape")
  expect door_count(tab) == 1
  tab.press("ctrl+z")
  expect door_count(tab) == 0
}
