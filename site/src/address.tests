import test_tabs { BrowserTab, css, open_tab }
import ./helpers { door_count, label_at, post, save_solved, skip_through_night }

with test_tabs

const warning = "That puzzle's link is damaged, so here's one of ours."

fn floor_shown(tab: BrowserTab) -> List<Text> { tab.texts(css(".sign .eyebrow")) }

fn win_first_floor(tab: BrowserTab) {
  tab.click(post(5, 3))
  skip_through_night(tab)
  expect tab.texts(css("nav .solved")) == ["1"]
}

test "after a win at the bare address, Back, Reload and Forward keep to their floors" {
  tab = open_tab("/")
  win_first_floor(tab)
  tab.click("On to floor 2")
  tab.back()
  expect floor_shown(tab) == ["Floor 1 of 12"] and door_count(tab) == 1
  tab.reload()
  expect floor_shown(tab) == ["Floor 1 of 12"] and door_count(tab) == 1
  tab.forward()
  expect floor_shown(tab) == ["Floor 2 of 12"]
  expect floor_shown(open_tab("/")) == ["Floor 2 of 12"]
}

test "a damaged link gets its warning, and then stays on the floor that it opened" {
  tab = open_tab("/?puzzle=junk")
  expect floor_shown(tab) == ["Floor 1 of 12"] and tab.is_visible(warning)
  win_first_floor(tab)
  tab.reload()
  expect floor_shown(tab) == ["Floor 1 of 12"]
}

test "a damaged link that also names a floor opens that floor, with the warning" {
  tab = open_tab("/?puzzle=junk&floor=3")
  expect tab.texts(css("h2")) == ["Three's a Crowd"] and tab.is_visible(warning)
}

test "a sound link outranks a floor, and opens the annex, which keeps its doors and lights no floor" {
  tab = open_tab("/?puzzle=k4d8e5i5e2i2-e&floor=3")
  expect floor_shown(tab) == ["The annex"] and not tab.is_visible(warning)
  expect tab.title() == "A Private Function · The Revolving Door Hotel"
  tab.click(post(4, 5))
  tab.reload()
  expect label_at(tab, 4, 5) == "Post 4, 5: the elbow, pointing north and west"

  skip_through_night(tab)
  expect tab.texts(css(".verdict p")) == ["Everyone is in the right room, after 11 beats."]
  expect tab.count(css("nav .solved")) == 0
  tab.click("Make one to send back")
  expect tab.texts(css("h2")) == ["The Workshop"] and door_count(tab) == 0
}

table Nameless  | address: Str {
  bare          | "/"
  damaged_link  | "/?puzzle=junk"
  no_such_floor | "/?floor=13"
  other_query   | "/?from=friend#top"
}

type FloorNumber = Int where 1 <= it <= 4
type Step = open(Nameless) | take_lift(FloorNumber) | solve_next | back | forward | reload
type Session = List<Step> where it.size <= 12

// The floor is looked at after each step, so an extra entry in the history shows up too.
fn expect_history_keeps_floors(steps: [Step]) {
  tab = open_tab("/")
  var history: List<Int> = [1], at = 0, solved = 0
  for step in steps {
    var arrival: Int? = none
    match step {
      :open(nameless) => {
        tab.visit(nameless.address)
        expect tab.is_visible(warning) == (nameless == :damaged_link)
        arrival = solved % 12 + 1
      }
      :take_lift(number) if number != history[at] => {
        tab.click(css("nav a", text: "{number}"))
        arrival = number
      }
      :solve_next if solved < 12 => {
        solved += 1
        save_solved(tab, List.filled_by(solved, index => index + 1))
      }
      :back if at > 0 => {
        tab.back()
        at -= 1
      }
      :forward if at + 1 < history.size => {
        tab.forward()
        at += 1
      }
      :reload => tab.reload()
      else => continue
    }

    if arrival is some(floor) {
      at += 1
      history.truncate(at)
      history.push(floor)
    }

    expect floor_shown(tab) == ["Floor {history[at]} of 12"]
  }
}

test "every entry in the history keeps its floor, whatever is solved later" (steps: Session) {
  set_time_limit(120s)
  expect_history_keeps_floors(steps)
}

test "an address that names no place takes one step to go back through" {
  opening = Step.open(Nameless.all[each(0..Nameless.all.size)])
  expect_history_keeps_floors([
    :take_lift(4),
    opening,
    :solve_next,
    :back,
    :forward,
    :reload,
    opening,
  ])
}
