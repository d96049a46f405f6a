const post = Post { x: 5, y: 3 }
const north_west = Cell { x: 4, y: 2 }
const north_east = Cell { x: 5, y: 2 }
const south_east = Cell { x: 5, y: 3 }
const south_west = Cell { x: 4, y: 3 }

fn facing_north(shape: Shape) -> Door { Door { post, shape, facing: :north } }

test "doors have one, two or three wings" {
  expect facing_north(:gate).wings() == [:north]
  expect facing_north(:elbow).wings() == [:north, :east]
  expect facing_north(:bar).wings() == [:north, :south]
  expect facing_north(:tee).wings() == [:north, :east, :west]
}

test "a wing can be pushed from either side, but not by walking along it" {
  gate = facing_north(:gate)
  expect gate.spin_from(north_west, :east) == some(:clockwise)
  expect gate.spin_from(north_east, :west) == some(:counterclockwise)
  expect gate.spin_from(north_west, :south) is none
  expect gate.spin_from(south_west, :east) is none
}

test "a gate is two cells long, and the other wings are one" {
  (second_row, third_row) = (Cell { x: 4, y: 1 }, Cell { x: 4, y: 0 })
  expect facing_north(:gate).spin_from(second_row, :east) == some(:clockwise)
  expect facing_north(:gate).spin_from(third_row, :east) is none
  expect facing_north(:tee).spin_from(second_row, :east) is none
}

test "a short wing sweeps one cell, and a gate sweeps four" {
  expect facing_north(:bar).sweep(:counterclockwise) == [north_west, south_east]
  expect facing_north(:tee).sweep(:counterclockwise) == [north_west, north_east, south_west]
  expect facing_north(:gate).sweep(:clockwise)
    == [Cell { x: 5, y: 1 }, Cell { x: 6, y: 1 }, north_east, Cell { x: 6, y: 2 }]
}
