import ./door { Post }
import ./grid { Cell }
import ./lobby

// With no doors, a guest crosses to the east wall and then circles the lobby for ever.
const dead_end = lobby.from_drawing("""
  ###1##
  #....#
  >....#
  #....#
  ######
  """)

const two_ways = lobby.from_drawing("""
  ######
  #....#
  >....1
  #..*.#
  ##2###
  """)

test "identical walkers end up in the same room, until a door parts them" {
  plain = run(two_ways, [])
  expect plain.ending == :settled and plain.last_scene().guests == [:in_room(0), :in_room(0)]
  expect (plain.length(), plain.happy_count(), plain.is_won()) == (8, 1, false)

  parted = run(two_ways, [Door { post: Post { x: 3, y: 3 }, shape: :elbow, facing: :west }])
  expect parted.ending == :settled and parted.last_scene().guests == [:in_room(0), :in_room(1)]
  expect parted.is_won()
}

test "a loop is found as soon as it closes" {
  // At beat 5 she faces south at (4, 2), and a lap is ten steps and four turns.
  night = run(dead_end, [])
  expect night.ending == :endless(5) and night.length() == 19
  expect night.last_scene().guests == [:walking(Cell { x: 4, y: 2 }, :south)]
}

test "a guest who is back where she was isn't in a loop if a door has moved meanwhile" {
  night = run(dead_end, [Door { post: Post { x: 2, y: 2 }, shape: :elbow, facing: :west }])
  expect night.scenes[5].guests == night.scenes[19].guests
  expect night.scenes[5].doors != night.scenes[19].doors
  expect night.length() > 19
}

test "a night that outlasts the limit isn't called a loop" {
  expect run(dead_end, [], limit: 18).ending == :undecided
  expect run(dead_end, [], limit: 19).ending == :endless(5)
}
