import ./lobby

const hall = lobby.from_drawing("""
  #########
  #.......#
  >.......1
  #....*..#
  #.......#
  #.......#
  #########
  """)

fn at(x: Int, y: Int) -> Post { Post { x, y } }
fn empty_plan() -> Plan { Plan(hall, [:gate, :elbow, :elbow, :tee]) }

test "doors can touch but not overlap, and a gate needs more room" {
  var plan = empty_plan()
  plan.install(at(3, 3), :elbow)
  expect plan.install(at(4, 4), :elbow) fails Refusal.crowded
  expect plan.install(at(5, 5), :gate) fails Refusal.crowded
  plan.install(at(5, 2), :elbow)
  plan.install(at(6, 5), :gate)
  expect plan.doors.size == 3
}

test "two doors are said to share a square exactly when they do" {
  (first, second) = (each(Shape.all), each(Shape.all))
  ballroom = Lobby { width: 15, height: 15, entrance_row: 1, rooms: [], palms: [] }
  for post in ballroom.posts() {
    a = Door { post: at(8, 8), shape: first, facing: :west }
    b = Door { post, shape: second, facing: :west }
    said = objection(ballroom, [first, second], [a, b])?.message else ""
    expect said.contains("share a square") == a.circle().any(cell => b.covers(cell))
  }
}

test "doorways are kept clear, and the stock runs out" {
  var plan = empty_plan()
  expect plan.install(at(1, 2), :elbow) fails Refusal.in_doorway
  expect plan.install(at(8, 3), :elbow) fails Refusal.in_doorway
  expect plan.install(at(9, 5), :elbow) fails Refusal.outside
  expect plan.install(at(3, 3), :bar) fails Refusal.out_of_stock
  plan.install(at(3, 3), :tee)
  expect plan.install(at(6, 5), :tee) fails Refusal.out_of_stock
  plan.remove(at(3, 3))
  expect plan.spare(:tee) == 1
}

test "a door against the wall skips the ways that would bury a wing" {
  var plan = empty_plan()
  plan.install(at(3, 1), :elbow)
  expect plan.doors[0].wings() == [:east, :south]
  plan.rotate(0)
  expect plan.doors[0].wings() == [:south, :west]
  plan.rotate(0)
  expect plan.doors[0].wings() == [:east, :south]
  expect plan.install(at(1, 6), :tee) fails Refusal.buried
}

test "a bar along the wall has nowhere to turn, so trying leaves nothing to undo" {
  var plan = Plan(hall, [:bar])
  plan.install(at(3, 1), :bar)
  before = copy plan
  plan.rotate(0)
  expect plan == before
}

test "a door can move to the next post, where it would have overlapped itself" {
  var plan = empty_plan()
  plan.install(at(3, 3), :elbow)
  plan.rotate(0)
  plan.move(0, at(4, 3))
  expect plan.doors == [Door { post: at(4, 3), shape: :elbow, facing: :north }]
}

test "any saved doors at all give a plan, with only doors from that list" (doors: List<Door>) {
  expect Plan(hall, [:gate, :elbow], doors: doors).doors.all(door => doors.has(door))
}

test "a saved door that isn't allowed doesn't take the later ones with it" {
  doors = [at(99, 1), at(3, 3), at(4, 4), at(6, 5)].map(post => Door {
    post,
    shape: :elbow,
    facing: :west,
  })

  expect Plan(hall, [:elbow, :elbow], doors: doors).doors == [doors[1], doors[3]]
}
