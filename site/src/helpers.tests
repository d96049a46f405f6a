import test_tabs { BrowserTab, css, open_blank_tab, open_tab }

pub fn post(x: Int, y: Int) -> Text { css("#post-{x}-{y}") }
pub fn cell(x: Int, y: Int) -> Text { css("#cell-{x}-{y}") }

// What the page says is standing at a post.
pub fn label_at(tab: BrowserTab, x: Int, y: Int) -> Text {
  tab.attribute(post(x, y), "aria-label") else panic("every post has a label")
}

pub fn has_door(tab: BrowserTab, x: Int, y: Int) -> Bool { label_at(tab, x, y) != "Post {x}, {y}" }
pub fn door_count(tab: BrowserTab) -> Int { tab.count(css(".board .installed")) }

// A tab with a touch screen, and no page yet.
pub fn phone(width: Int, height: Int) -> BrowserTab {
  tab = open_blank_tab()
  tab.add_touch_screen()
  tab.resize(width, height)
  tab
}

// A door in a saved game, given by its post, its shape and its facing.
pub type SavedDoor = (Int, Int, Str, Str)

// Replaces the saved game with one that has just these doors, on one floor.
fn save_doors(tab: BrowserTab, floor: Int, doors: [SavedDoor]) {
  listed = doors.map(((x, y, shape, facing)) => {
    "\{\"post\":\{\"x\":{x},\"y\":{y}},\"shape\":\"{shape}\",\"facing\":\"{facing}\"}"
  })

  save(tab, "\{\"doors\":\{\"floor-{floor}\":[{listed.join(",")}]}}")
}

// Replaces the saved game with one that has no doors, and just these floors solved.
pub fn save_solved(tab: BrowserTab, floors: [Int]) {
  save(tab, "\{\"solved\":[{floors.map(floor => "\"floor-{floor}\"").join(",")}]}")
}

// The page hears this as another tab's doing.
pub fn save(tab: BrowserTab, game: Str) { tab.store(:local, "revolving-door-hotel", game) }

pub fn floor_with(floor: Int, doors: [SavedDoor]) -> BrowserTab {
  tab = open_tab("/?floor={floor}")
  save_doors(tab, floor, doors)
  tab.reload()
  tab
}

// The annex, with this lobby and one elbow to install.
pub fn annex_with(lobby_code: Str) -> BrowserTab { open_tab("/?puzzle={lobby_code}-e") }

// The end of a night that's left undecided, with Dev in the wrong room and Ben still walking.
pub fn end_of_undecided_night() -> BrowserTab {
  tab = open_tab("/?puzzle=c0d0e0f0g0h0d5j1g6h6h4e2-ttttt")
  for (x, y) in [(2, 2), (5, 5), (4, 2), (9, 6), (3, 6)] { tab.click(post(x, y)) }
  skip_through_night(tab)
  tab
}

// What each guest's line in the forecast says.
pub fn fates(tab: BrowserTab) -> List<Text> { tab.texts(css(".forecast .fate")) }

pub fn outlook(tab: BrowserTab) -> Text { tab.texts(css(".forecast h3")).join("") }

pub fn sentence(tab: BrowserTab) -> Text { tab.texts(css(".sentence")).join(" ") }

// The square that's marked as the one where two guests part.
pub fn parting(tab: BrowserTab) -> (Int, Int)? { place_of(tab, ".parting") }

// Each door that has thin wings, as in "5, 3: north east, by 0", in the doors' order.
pub fn thin_wings(tab: BrowserTab) -> List<Text> {
  var found = List<Text>()
  for (x, y) in thin_winged_posts(tab) {
    door = ".thin-wings[transform='translate({x}00 {y}00)']"
    sides = ["north", "east", "south", "west"].filter(
      side => tab.count(css("{door} .toward-{side}")) == 1
    )
    for who in 0..6 {
      if tab.count(css("{door}.guest-{who}")) == 1 {
        found.push("{x}, {y}: {sides.join(" ")}, by {who}")
      }
    }
  }

  found
}

fn thin_winged_posts(tab: BrowserTab) -> List<(Int, Int)> {
  List.filled_by(tab.count(css(".thin-wings")), index => {
    place_of(tab, ".all-thin-wings > :nth-child({index + 1})") else panic("it was counted")
  })
}

pub fn dotted_line(tab: BrowserTab) -> Text? {
  if tab.count(css(".dotted-line")) == 0 { return none }
  tab.attribute(css(".dotted-line"), "points")
}

// All that the forecast says and draws, apart from what a line said before a door was tried.
pub fn whole_forecast(tab: BrowserTab) -> List<Text> {
  [outlook(tab), sentence(tab), dotted_line(tab) else "no line"]
    + tab.texts(css(".fate > :last-child"))
    + thin_wings(tab)
    + [if parting(tab) is some((x, y)) { "parts at {x}, {y}" } else { "no mark" }]
}

pub fn skip_through_night(tab: BrowserTab) {
  tab.click("Let them in")
  tab.click("Skip to the end")
}

// The beat that the replay is at, on which its slider and its label have to agree.
pub fn beat_shown(tab: BrowserTab) -> Int {
  beat = tab.value("Beat").to_int() else panic("it's a slider")
  expect tab.texts(css(".beat")) == ["Beat {beat}"]
  beat
}

// What each guest's line in the replay says.
pub fn whereabouts(tab: BrowserTab) -> List<Text> { tab.texts(css(".whereabouts")) }

pub fn verdict(tab: BrowserTab) -> List<Text> { tab.texts(css(".verdict > *")) }
pub fn news(tab: BrowserTab) -> List<Text> { tab.texts(css(".news")) }

// Picks out this guest in the replay, unless the end already has.
pub fn pick_out(tab: BrowserTab, who: Int) {
  if tab.count(css(".picked-out.guest-{who}")) == 0 { tab.click(css("#pick-out-{who}")) }
}

pub fn win_by_hints(tab: BrowserTab) {
  for _ in 0..5 {
    tab.click("Hint")
    copy_hint(tab)
  }

  skip_through_night(tab)
}

// Clicks the hinted post until the door there matches, as a player would.
fn copy_hint(tab: BrowserTab) {
  for _ in 0..4 {
    if hinted_post(tab) is some((x, y)) { tab.click(post(x, y)) }
  }
}

pub fn hinted_post(tab: BrowserTab) -> (Int, Int)? { place_of(tab, ".blueprint") }
pub fn faint_door(tab: BrowserTab) -> (Int, Int)? { place_of(tab, ".door.faint-door") }

// The post or the square that something is drawn on, if it's drawn.
pub fn place_of(tab: BrowserTab, selector: Str) -> (Int, Int)? {
  if tab.count(css(selector)) == 0 { return none }
  place = tab.attribute(css(selector), "transform") else panic("it has no place")
  numbers = place
    .replace("translate(", "")
    .replace(")", "")
    .words()
    .list()
    .filter_map(word => word.to_int())
  (numbers[0] / 100, numbers[1] / 100)
}
