import test_tabs { BrowserTab, css, open_tab, wait }
import ./helpers {
  beat_shown, end_of_undecided_night, news, pick_out, post, skip_through_night, verdict,
  whereabouts,
}

with test_tabs

test "a win is announced only at the end, and leads to the next floor" {
  tab = open_tab("/")
  tab.click(post(5, 3))
  tab.click("Let them in")
  tab.type("Beat", "8")
  expect verdict(tab) == []
  expect news(tab) == ["Ada finds the right room.", "A palm jams the elbow, so Ben turns right."]
  expect whereabouts(tab) == ["In the right room", "Walking south"]

  tab.click("Skip to the end")
  expect verdict(tab) == ["Sweet dreams", "Everyone is in the right room, after 12 beats."]
  expect tab.count(css(".dusk.has-fallen")) == 1
  tab.click("On to floor 2")
  expect tab.texts(css("h2")) == ["The Long Arm"] and tab.is_visible("Let them in")
}

test "a mix-up says who ended up where" {
  tab = open_tab("/?floor=4")
  skip_through_night(tab)
  expect verdict(tab) == ["There's been a mix-up", "1 of 3 found the right room."]
  expect whereabouts(tab) == ["In the right room", "In Ada's room", "In Ada's room"]
  expect not tab.is_visible("On to floor 5") and tab.count(css(".dusk.has-fallen")) == 0
}

fn positions(tab: BrowserTab) -> List<Text?> {
  [0, 1].map(who => tab.attribute(css(".walker.guest-{who}"), "transform"))
}

test "a loop names two beats at which everyone is in the same place" {
  // With the gate pointing south from here, there's a circuit of 12 beats between it, a palm and
  // the corner. Ben is the last to join it, at (5, 3) in beat 8.
  tab = open_tab("/?floor=2")
  for _ in 0..4 { tab.click(post(5, 4)) }
  skip_through_night(tab)
  expect verdict(tab) == [
    "An endless loop",
    "At beat 20, every guest and door is exactly as at beat 8, so those 12 beats will repeat for ever.",
  ]

  at_end = positions(tab)
  expect at_end[1] == "translate(550 350) scale(1.00)"
  tab.click("Watch one lap")
  expect beat_shown(tab) == 8 and positions(tab) == at_end
  wait(1s)
  expect positions(tab) != at_end
  wait(5s)
  expect beat_shown(tab) == 20
}

test "a night that never repeats in a thousand beats is left undecided" {
  tab = end_of_undecided_night()
  expect verdict(tab)[0] == "Still walking at dawn" and beat_shown(tab) == 1000
  expect not tab.is_visible("Watch one lap")

  // Dev is in the wrong room, but Ben, who's still walking, may yet find his.
  expect tab.attribute(css("#pick-out-3"), "aria-expanded") == "true"
    and tab.count(css(".blame")) == 1
  pick_out(tab, 1)
  expect tab.count(css(".blame")) == 0
}

test "a loop is found though a bar has gone half way round in that time" {
  tab = open_tab("/?puzzle=c0d0e0f0g0h0g7h3-bb")
  for (x, y) in [(4, 4), (8, 7)] { tab.click(post(x, y)) }
  skip_through_night(tab)
  expect verdict(tab) == [
    "An endless loop",
    "At beat 947, every guest and door is exactly as at beat 857, so those 90 beats will repeat for ever.",
  ]
}
