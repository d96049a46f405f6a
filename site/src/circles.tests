import test_tabs { BrowserTab, css, open_tab, wait }
import ./helpers {
  annex_with, beat_shown, end_of_undecided_night, floor_with, news, pick_out, skip_through_night,
  whereabouts, win_by_hints,
}
import ./rules/lobby_codes

with test_tabs

const circling = "Going in circles"

fn whereabouts_at(tab: BrowserTab, beat: Int) -> List<Text> {
  tab.type("Beat", "{beat}")
  whereabouts(tab)
}

// Winds back from the end, and gives the first beat at which each line says "Going in circles". It
// has to say so at every beat after that.
fn circling_from(tab: BrowserTab) -> List<Int?> {
  length = beat_shown(tab)
  var since = whereabouts(tab).map(line => if line == circling { some(length) } else { none })
  for beat in reverse 0..length {
    for who, line in whereabouts_at(tab, beat) {
      if line != circling { continue }
      expect since[who] == some(beat + 1)
      since[who] = beat
    }
  }

  since
}

fn story_of(tab: BrowserTab, who: Int) -> List<Text> {
  pick_out(tab, who)
  tab.texts(css(".entry"))
}

// The entries in all the guests' stories that tell of a lap.
fn laps_told(tab: BrowserTab) -> List<Text> {
  List
    .filled_by(whereabouts(tab).size, who => story_of(tab, who))
    .flat_map(story => story.filter(entry => entry.contains("circle")))
}

fn full_circle(name: Str, beats: Int) -> Text {
  "{name} has come full circle, and will go round every {beats} beats for ever."
}

// Ada's first lap is from beat 5 to beat 17, and Ben's is from beat 8 to the end, at beat 20.
fn second_floor() -> BrowserTab { floor_with(2, [(5, 6, "elbow", "west")]) }

test "a line says that its guest is going in circles once their own first lap has ended" {
  tab = second_floor()
  tab.click("Let them in")
  expect whereabouts_at(tab, 16)[0] == "Walking north"
  expect whereabouts_at(tab, 17) == [circling, "Walking north"]
  expect whereabouts_at(tab, 19) == [circling, "Walking north"]
  expect whereabouts_at(tab, 20) == [circling, circling]
  expect tab.texts(css(".verdict p")) == [
    "At beat 20, every guest and door is exactly as at beat 8, so those 12 beats will repeat for ever.",
  ]
}

test "the guests' lines are the same whether a beat is played, stepped, skipped or wound back to" {
  tab = second_floor()
  tab.set_frame_rate(10)
  tab.click("Let them in")
  var played: List<List<Text>> = [whereabouts_at(tab, 0)]
  for beat in 1..=20 {
    tab.click("Play")
    wait(200ms)
    expect whereabouts(tab) == played[beat - 1]
    tab.click("Pause")
    wait(1s)
    expect beat_shown(tab) == beat
    played.push(whereabouts(tab))
  }

  for beat in reverse 0..20 {
    tab.click("Back a beat")
    expect whereabouts(tab) == played[beat]
  }

  for beat in 1..=20 {
    tab.click("Forward a beat")
    wait(1s)
    expect whereabouts(tab) == played[beat]
  }

  for beat in [3, 17, 16, 20, 19] { expect whereabouts_at(tab, beat) == played[beat] }
  expect played.map(row => row.count(line => line == circling))[16..] == [0, 1, 1, 1, 2]
}

test "the story and the news tell of a lap at the beat that ends it" {
  tab = second_floor()
  tab.click("Let them in")
  tab.type("Beat", "16")
  expect laps_told(tab) == [] and not news(tab).has(full_circle("Ada", 12))
  tab.type("Beat", "17")
  expect laps_told(tab) == ["17 {full_circle("Ada", 12)}"]
  expect news(tab).has(full_circle("Ada", 12))

  // Ben's lap ends with the night, so his news shows until the verdict takes its place.
  tab.type("Beat", "19")
  tab.click("Forward a beat")
  wait(200ms)
  expect news(tab).has(full_circle("Ben", 12))
  wait(1s)
  expect news(tab) == []
  expect laps_told(tab) == ["17 {full_circle("Ada", 12)}", "20 {full_circle("Ben", 12)}"]
}

test "clicking a lap's entry plays that first lap, and stops at its end" {
  tab = second_floor()
  skip_through_night(tab)
  tab.click("17 {full_circle("Ada", 12)}")
  expect beat_shown(tab) == 5 and not whereabouts(tab).has(circling)
  wait(10s)
  expect beat_shown(tab) == 17 and whereabouts(tab) == [circling, "Walking north"]
  tab.click("Back a beat")
  expect whereabouts(tab)[0] == "Walking north"
}

test "the lap comes after a guest's other entry in that beat, and each plays its own part" {
  tab = floor_with(2, [(4, 6, "elbow", "north"), (6, 3, "gate", "west")])
  (jam, lap) = ("A palm jams the gate, so Ben turns right.", full_circle("Ben", 14))
  tab.click("Let them in")
  tab.type("Beat", "21")
  expect news(tab).filter(line => line.contains("Ben")) == [jam, lap]
  expect story_of(tab, 1).filter(entry => entry.starts_with("21 ")) == ["21 {jam}", "21 {lap}"]
  for (entry, start) in [(jam, 20), (lap, 7)] {
    tab.click("21 {entry}")
    expect beat_shown(tab) == start
    wait(10s)
    expect beat_shown(tab) == 21
  }
}

test "one guest goes in circles to the end, while the rest find rooms" {
  tab = floor_with(9, [(7, 4, "tee", "north")])
  skip_through_night(tab)
  expect beat_shown(tab) == 64 and whereabouts(tab).count(line => line.starts_with("In ")) == 3
  expect laps_told(tab) == ["34 {full_circle("Ben", 16)}"]
  expect circling_from(tab) == [none, some(34), none, none]
  expect whereabouts_at(tab, 33)[1] == "Walking north"
}

test "guests are said to be going in circles whether the forecast is on or off" {
  tab = floor_with(4, [(3, 3, "tee", "west")])
  if each(true, false) { tab.click("Forecast") }
  skip_through_night(tab)
  expect whereabouts(tab)[1] == "In the right room"
  expect laps_told(tab) == ["22 {full_circle("Ada", 14)}", "30 {full_circle("Cleo", 14)}"]
  expect circling_from(tab) == [some(22), none, some(30)]
}

test "a guest who turns on the mat is going in circles, and one behind her is still waiting" {
  tab = annex_with(lobby_codes.shut_in)
  skip_through_night(tab)
  expect beat_shown(tab) == 8 and whereabouts(tab) == [circling, "Waiting"]
  expect story_of(tab, 0) == ["1 Ada comes in.", "5 {full_circle("Ada", 4)}"]
  expect story_of(tab, 1) == []
  expect circling_from(tab) == [some(5), none]
  expect whereabouts_at(tab, 4) == ["Walking north", "Waiting"]
}

test "guests on one circuit come full circle one after another" {
  tab = annex_with("f0g0h0")
  skip_through_night(tab)
  expect laps_told(tab) == [
    "42 {full_circle("Ada", 32)}",
    "45 {full_circle("Ben", 32)}",
    "48 {full_circle("Cleo", 32)}",
  ]
  expect circling_from(tab) == [some(42), some(45), some(48)]
}

test "nobody goes in circles on the first floor, with no doors or when it's won" {
  tab = open_tab("/?floor=1")
  if each(true, false) { win_by_hints(tab) } else { skip_through_night(tab) }
  expect laps_told(tab) == [] and circling_from(tab) == [none, none]
}

test "nobody is said to be going in circles in an undecided night" {
  tab = end_of_undecided_night()
  expect beat_shown(tab) == 1000 and whereabouts(tab)[1].starts_with("Walking ")
  expect not whereabouts(tab).has(circling) and laps_told(tab) == []
}
