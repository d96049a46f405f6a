import test_tabs { css, open_tab, wait }
import ./helpers { label_at, news, outlook, post, sentence, verdict, whereabouts }

with test_tabs

test "floor 1 runs as README.md's five steps say" {
  tab = open_tab("/")
  tab.set_frame_rate(10)
  tab.click("Let them in")
  wait(5s)
  expect whereabouts(tab) == ["In the right room", "In Ada's room"]
  expect verdict(tab) == ["There's been a mix-up", "1 of 2 found the right room."]

  expect tab.texts(css(".picked-out.guest-1 .blame")) == ["No door changed Ben's way."]
  expect sentence(tab) == "Ben follows Ada all the way."

  tab.click("Back to the doors")
  tab.click(post(5, 3))
  expect tab.attribute(css(".palm"), "transform") == "translate(550 350)"
  expect label_at(tab, 5, 3) == "Post 5, 3: the elbow, pointing north and west"
  expect outlook(tab) == "2 of 2 would find the right room."

  tab.click("Let them in")
  tab.type("Beat", "5")
  expect news(tab) == ["Ada pushes the elbow a quarter turn clockwise."]
  tab.type("Beat", "8")
  expect news(tab).has("A palm jams the elbow, so Ben turns right.")

  tab.click("Play")
  wait(5s)
  expect verdict(tab) == ["Sweet dreams", "Everyone is in the right room, after 12 beats."]
  expect tab.texts(css("nav .solved")) == ["1"]
  tab.click("On to floor 2")
  expect tab.texts(css("h2")) == ["The Long Arm"]
}
