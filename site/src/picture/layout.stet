// Where things go in the drawing, whose units are hundredths of a cell.
import ../rules/grid { Cell }
import ../rules/lobby { Lobby }

pub const cell_size = 100

// The street, where the coach is parked, runs down the west side.
pub const street_width = 120

pub data Point { x: Int, y: Int }

pub fn center(cell: Cell) -> Point {
  Point { x: cell.x * cell_size + cell_size / 2, y: cell.y * cell_size + cell_size / 2 }
}

pub fn move_to(point: Point) -> Text { "translate({point.x} {point.y})" }

// The class that gives an element a guest's color, if there's a guest.
pub fn color_class(guest: Size?) -> HtmlName {
  if guest is some(who) { "guest-{who}" } else { "nobody" }
}

pub fn width(lobby: Lobby) -> Int { (lobby.width + 2) * cell_size + street_width }
pub fn height(lobby: Lobby) -> Int { (lobby.height + 2) * cell_size }

// How far across and down the whole picture a point is, in percent, to lay a button over it.
pub fn percent_across(lobby: Lobby, x: Int) -> F64 {
  100.0 * F64(x + street_width) / F64(width(lobby))
}

pub fn percent_down(lobby: Lobby, y: Int) -> F64 { 100.0 * F64(y) / F64(height(lobby)) }

pub fn percent_of_cell(lobby: Lobby) -> F64 { 100.0 * F64(cell_size) / F64(width(lobby)) }

// The coach has its door at the entrance, and stretches toward the longer side of the street. This
// is 1 if that's south, and -1 if it's north.
pub fn coach_direction(lobby: Lobby) -> Int {
  if 2 * lobby.entrance_row <= lobby.height + 1 { 1 } else { -1 }
}

// Seat 0 is by the coach's door.
pub fn seat(lobby: Lobby, number: Int) -> Point {
  Point { x: -62, y: center(lobby.entrance()).y + 56 * number * coach_direction(lobby) }
}
