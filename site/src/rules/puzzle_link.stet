// A puzzle as it's sent to a friend: the lobby, and which doors to use, but not where they go.
import ./door { Shape }
import ./lobby { Lobby }
import ./plan { Plan }
import ./workshop

pub data Puzzle { lobby: Lobby, stock: List<Shape> }

// The doors are sorted, since the order that they were installed in would be a clue.
pub fn code_for(solved: Plan) -> Text {
  letters = solved.doors.map(door => letter(door.shape)).sorted()
  "{workshop.lobby_code(solved.lobby)}-{letters.join("")}"
}

pub fn read_puzzle(code: Str) -> Puzzle? {
  claim if result is some(puzzle) { workshop.is_playable(puzzle.lobby) and puzzle.stock.size > 0 }
  claim never panics

  (layout, some(letters)) = code.cut('-') else return none
  if not 1 <= letters.size <= workshop.stock.size { return none }

  var stock = List<Shape>()
  for byte in letters.bytes {
    stock.push(try Shape.all.first_where(shape => letter(shape)[0] == byte))
  }

  Puzzle { lobby: try workshop.read_lobby(layout), stock }
}

fn letter(shape: Shape) -> Text { shape.name.first_bytes(1) }
