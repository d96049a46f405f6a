import ./door { Post }
import ./helpers { workshop_plan }

test "a puzzle's code has the lobby, and just the doors that were used" {
  var solved = Plan(workshop.first_lobby, workshop.stock)
  for (x, y, shape) in [
    (2, 2, Shape.tee),
    (7, 4, :gate),
    (3, 7, :elbow),
    (5, 7, :bar),
    (8, 1, :tee),
  ] {
    solved.install(Post { x, y }, shape)
  }

  expect code_for(solved) == "k4d8h8e5i5e2i2-begtt"
  expect read_puzzle(code_for(solved))
    == some(Puzzle { lobby: workshop.first_lobby, stock: [:bar, :elbow, :gate, :tee, :tee] })
}

test "a friend gets the same lobby, and just the doors to build the same answer" (seed: u64) {
  sent = workshop_plan(seed)
  puzzle = read_puzzle(code_for(sent))
  if sent.doors.is_empty() {
    expect puzzle is none
    return
  }

  Puzzle { lobby, stock } = puzzle else panic("the link doesn't read back")
  expect lobby == sent.lobby and stock.size == sent.doors.size
  expect Plan(lobby, stock, doors: sent.doors).doors == sent.doors
}

test "a puzzle's damaged code is refused" {
  expect read_puzzle(each("", "k4", "k4-", "-e", "k4-x", "k4-e-e", "k4-" + "e".repeat(25))) is none
}

test "no text after a good start makes the reader panic" (cells: Text, letters: Text) {
  if read_puzzle("k4{cells}-e{letters}") is some(puzzle) { expect puzzle.stock[0] == :elbow }
}
