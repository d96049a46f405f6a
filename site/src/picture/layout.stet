// Where things go in the drawing, whose units are hundredths of a cell.
import ../rules/door { Post }
import ../rules/grid { Cell }
import ../rules/lobby { Lobby }
import ../rules/plan { Plan }

pub const cell_size = 100

// The street, where the coach is parked, runs down the west side.
pub const street_width = 120

pub data Point { x: Int, y: Int }

pub fn center(cell: Cell) -> Point {
  Point { x: cell.x * cell_size + cell_size / 2, y: cell.y * cell_size + cell_size / 2 }
}

pub fn point_of(post: Post) -> Point { Point { x: post.x * cell_size, y: post.y * cell_size } }

pub fn move_to(point: Point) -> Text { "translate({point.x} {point.y})" }

// The class that gives an element a guest's color, if there's a guest.
pub fn color_class(guest: Size?) -> HtmlName {
  if guest is some(who) { "guest-{who}" } else { "nobody" }
}

pub fn width(lobby: Lobby) -> Int { (lobby.width + 2) * cell_size + street_width }
pub fn height(lobby: Lobby) -> Int { (lobby.height + 2) * cell_size }

// Where to lay a button over the picture, in percent of the whole of it.
pub data Patch { left: F64, top: F64, width: F64 }

// The patch that's one cell wide, with this point in its middle.
pub fn patch_round(lobby: Lobby, middle: Point) -> Patch {
  Patch {
    left: percent(middle.x - cell_size / 2 + street_width, width(lobby)),
    top: percent(middle.y - cell_size / 2, height(lobby)),
    width: percent(cell_size, width(lobby)),
  }
}

fn percent(part: Int, whole: Int) -> F64 { 100.0 * F64(part) / F64(whole) }

// How many cells across and down it is from a post to the middle of the nearest cell that has no
// door on any of its corners. In a tie, that's the highest, and then the farthest right.
pub fn clear_of_doors(plan: Plan, post: Post) -> (F64, F64) {
  plan.lobby.cells()
      .filter(cell => not plan.doors.any(door => is_corner(door.post, cell)))
      .map(cell => (F64(cell.x - post.x) + 0.5, F64(cell.y - post.y) + 0.5))
      .min_by(((across, down)) => (across * across + down * down, down, -across))
    else panic("no door stands at the entrance")
}

fn is_corner(post: Post, cell: Cell) -> Bool {
  0 <= post.x - cell.x <= 1 and 0 <= post.y - cell.y <= 1
}

// The coach has its door at the entrance, and stretches toward the longer side of the street. This
// is 1 if that's south, and -1 if it's north.
pub fn coach_direction(lobby: Lobby) -> Int {
  if 2 * lobby.entrance_row <= lobby.height + 1 { 1 } else { -1 }
}

// Seat 0 is by the coach's door.
pub fn seat(lobby: Lobby, number: Int) -> Point {
  Point { x: -62, y: center(lobby.entrance()).y + 56 * number * coach_direction(lobby) }
}
