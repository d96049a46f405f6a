import ./night
import ./lobby
import ./plan { Plan }

test "every floor's solution can be installed, and wins" {
  index = each(0..all.size)
  puzzle = all[index]
  expect Plan(puzzle.lobby, puzzle.stock(), doors: puzzle.solution).doors == puzzle.solution
  expect night.run(puzzle.lobby, puzzle.solution).is_won()
}

test "with no doors, the whole coach ends up in one room" {
  index = each(0..all.size)
  guests = night.run(all[index].lobby, []).last_scene().guests
  expect guests[0] is :in_room(_) and guests.all(guest => guest == guests[0])
}

test "a solution needs every one of its doors" {
  index = each(0..all.size)
  puzzle = all[index]
  for left_out in puzzle.solution {
    expect not night.run(puzzle.lobby, puzzle.solution.filter(door => door != left_out)).is_won()
  }
}

// The claim that nobody ends up in a wall needs a clear mat, and there are names for six guests.
test "every floor has a clear mat, and a coachload of guests" {
  hall = all[each(0..all.size)].lobby
  expect hall.is_floor(hall.mat()) and 1 <= hall.rooms.size <= lobby.max_guests
}
