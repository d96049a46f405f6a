import ./door { Door, Post }
import ./floors
import ./lobby_codes
import ./night
import ./workshop

fn laps(played: Night) -> List<(Size, Size)?> {
  first_laps(played).map(first => first.map(lap => (lap.start, lap.end)))
}

test "each guest's first lap begins when they join the circuit" {
  elbow = Door { post: Post { x: 5, y: 6 }, shape: :elbow, facing: :west }
  played = night.run(floors.all[1].lobby, [elbow])
  expect played.ending == :endless(8) and played.length() == 20
  expect laps(played) == [some((5, 17)), some((8, 20))]
}

test "a lap can begin on the mat, and a guest on the coach has none" {
  hall = workshop.read_lobby(lobby_codes.shut_in) else panic("the code is sound")
  expect laps(night.run(hall, [])) == [some((1, 5)), none]
}

test "guests who end in rooms have no lap" {
  tee = Door { post: Post { x: 7, y: 4 }, shape: :tee, facing: :north }
  played = night.run(floors.all[8].lobby, [tee])
  expect played.length() == 64
  expect laps(played) == [none, some((18, 34)), none, none]
}

test "laps of 16 and 18 beats are told apart in a loop of 144" {
  hall = workshop.read_lobby("a5i8f0g8i2d1e1f5d6i7") else panic("the code is sound")
  played = night.run(hall, [])
  expect played.ending == :endless(48) and played.length() == 192
  expect laps(played) == [some((21, 37)), some((42, 60)), some((45, 63)), some((48, 66))]
}

test "a lap that passes its own start goes on until the whole walk repeats" {
  elbow = Door { post: Post { x: 3, y: 6 }, shape: :elbow, facing: :west }
  played = night.run(floors.all[1].lobby, [elbow])
  expect played.scenes[10].guests[0] == played.scenes[26].guests[0]
  expect laps(played) == [some((10, 56)), some((11, 57))]
}

test "a guest who comes round to the same spot and then gets away isn't stuck" {
  tee = Door { post: Post { x: 4, y: 6 }, shape: :tee, facing: :east }
  played = night.run(floors.all[5].lobby, [tee])
  expect played.scenes[10].guests[1] == played.scenes[26].guests[1]
  expect played.last_scene().guests[1] is :in_room(_) and first_lap(played, 1) is none
}

test "nobody has a lap in an undecided night, though a longer look would find some" {
  hall = workshop.read_lobby("k3c0g0e0e5i2j7d5g4c3i7j2b2") else panic("the code is sound")
  doors = [
    Door { post: Post { x: 7, y: 6 }, shape: :bar, facing: :east },
    Door { post: Post { x: 4, y: 7 }, shape: :elbow, facing: :north },
  ]

  played = night.run(hall, doors)
  expect played.ending == :undecided and laps(played) == [none, none, none, none]
  expect first_lap(night.run(hall, doors, limit: 3000), 3)?.end == some(111)
}
