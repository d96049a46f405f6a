import ./night
import ./scene

test "each lesson shows what its words say" {
  (straight_on, aside) = (scene.Guest.in_room(0), scene.Guest.in_room(1))
  expect all.map(shown => night.run(shown.lobby, [shown.door]).last_scene().guests) == [
    [aside, aside, aside, aside],
    [straight_on, aside, aside, aside],
    [aside, aside, aside, aside],
    [straight_on, aside, straight_on, aside],
  ]
}
