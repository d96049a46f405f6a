const post = Post { x: 5, y: 3 }
const north_west = Cell { x: 4, y: 2 }
const north_east = Cell { x: 5, y: 2 }
const south_east = Cell { x: 5, y: 3 }
const south_west = Cell { x: 4, y: 3 }

fn facing_north(shape: Shape) -> Door { Door { post, shape, facing: :north } }

test "doors have one, two or three wings" {
  expect facing_north(:flap).wings() == [:north]
  expect facing_north(:elbow).wings() == [:north, :east]
  expect facing_north(:bar).wings() == [:north, :south]
  expect facing_north(:tee).wings() == [:north, :east, :west]
}

test "a wing can be pushed from either side, but not by walking along it" {
  flap = facing_north(:flap)
  expect flap.spin_from(north_west, :east) == some(:clockwise)
  expect flap.spin_from(north_east, :west) == some(:counterclockwise)
  expect flap.spin_from(north_west, :south) is none
  expect flap.spin_from(south_west, :east) is none
}

test "each wing sweeps one cell" {
  expect facing_north(:flap).sweep(:clockwise) == [north_east]
  expect facing_north(:bar).sweep(:counterclockwise) == [north_west, south_east]
  expect facing_north(:tee).sweep(:counterclockwise) == [north_west, north_east, south_west]
}
