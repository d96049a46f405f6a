import test_tabs { css, open_tab }
import ./helpers { fates, floor_with, outlook, post }

with test_tabs

test "the list says where each guest would end up, and solves no floor" {
  tab = open_tab("/?floor=1")
  expect outlook(tab) == "1 of 2 would find the right room."
  expect tab.texts(css(".forecast li b")) == ["Ada", "Ben"]
  expect fates(tab) == ["Right room", "Ada's room"]

  tab.click(post(5, 3))
  expect outlook(tab) == "2 of 2 would find the right room."
  expect fates(tab) == ["Right room", "Right room"]
  tab.reload()
  expect tab.count(css("nav .solved")) == 0

  tab.click(post(5, 3))
  expect fates(tab) == ["Ben's room", "Right room"]
}

test "a guest who's still out is in an endless loop, or else undecided" {
  expect fates(floor_with(3, [(8, 4, "elbow", "south")]))
    == ["Endless loop", "Right room", "Endless loop"]
  expect fates(open_tab("/?puzzle=g0j0a1g8i0e4g3c2g1j5b1-e")) == List.filled(5, "Undecided")
  expect fates(open_tab("/?puzzle=k4d8b3c4b5-e")) == ["Endless loop", "Endless loop"]
}

test "the list is in both of the workshop's tabs" {
  tab = open_tab("/?floor=workshop")
  expect fates(tab) == ["Right room", "Ada's room", "Ada's room"]
  tab.click("Palms and rooms")
  tab.click(css("#cell-2-0"))
  expect outlook(tab) == "1 of 4 would find the right room."
  expect fates(tab) == ["Right room", "Ada's room", "Ada's room", "Ada's room"]
}
