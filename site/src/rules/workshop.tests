import ./door { Door, Post }
import ./night

type Column = Int where 0 <= it <= 10
type Row = Int where 0 <= it <= 8

fn at(x: Int, y: Int) -> Cell { Cell { x, y } }

test "the way in stays clear, and there are from one to six rooms" {
  expect toggled(first_lobby, at(0, 4)) fails Refusal.blocks_entrance
  expect toggled(first_lobby, at(1, 4)) fails Refusal.blocks_entrance
  expect toggled(first_lobby, at(10, 0)) fails Refusal.in_corner

  one_room = toggled(toggled(first_lobby, at(10, 4)), at(7, 8))
  expect one_room.rooms == [at(3, 8)]
  expect toggled(one_room, at(3, 8)) fails Refusal.last_room

  var full = first_lobby
  for x in 1..=3 { full = toggled(full, at(x, 0)) }
  expect toggled(full, at(4, 0)) fails Refusal.coach_is_full
}

test "any lobby that can be built reads back from its code" (clicks: List<(Column, Row)>) {
  var built = first_lobby
  for (x, y) in clicks {
    built = toggled(built, at(x, y)) catch _ { continue }
  }

  expect read_lobby(lobby_code(built)) == some(built)
}

test "a lobby's damaged code is refused" {
  expect read_lobby(each("", "c3", "k4d", "k4z3", "k4b4", "k4é", "K4", "b0c0d0e0f0g0h0")) is none
}

test "guests can be booked into the rooms that they found, if no two share" {
  hall = read_lobby("d8k4e5") else panic("the code is sound")
  expect rebooked(hall, night.run(hall, [])) is none

  elbow = Door { post: Post { x: 4, y: 5 }, shape: :elbow, facing: :west }
  expect rebooked(hall, night.run(hall, [elbow]))?.rooms == some([at(10, 4), at(3, 8)])
}
