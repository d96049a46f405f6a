import ./night
import ./plan { Plan }

test "every floor's solution can be installed, and wins" {
  index = each(0..all.size)
  puzzle = all[index]
  expect Plan(puzzle.lobby, puzzle.stock(), doors: puzzle.solution).doors == puzzle.solution
  expect night.run(puzzle.lobby, puzzle.solution).is_won()
}

test "with no doors, the whole coach ends up in one room" {
  index = each(0..all.size)
  guests = night.run(all[index].lobby, []).last_scene().guests
  expect guests[0] is :in_room(_) and guests.all(guest => guest == guests[0])
}

test "a solution needs every one of its doors" {
  index = each(0..all.size)
  puzzle = all[index]
  for left_out in puzzle.solution {
    expect not night.run(puzzle.lobby, puzzle.solution.filter(door => door != left_out)).is_won()
  }
}
