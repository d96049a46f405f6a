// A lobby's fixed parts. Its floor is the cells from (1, 1) to (width, height). The ring of cells
// round that is the outer wall, which has the rooms in it, and the entrance on its west side.
import ./door { Post }
import ./grid { Cell }

pub const max_guests = 6

pub type Tile = floor | wall | palm | entrance | room(Size)

// There's a guest for each room, and the first off the coach has booked the first room.
pub data Lobby { width: Int, height: Int, entrance_row: Int, rooms: List<Cell>, palms: List<Cell> }

pub fn Lobby.entrance(self) -> Cell { Cell { x: 0, y: @entrance_row } }

// The cell just inside the entrance, where each guest starts.
pub fn Lobby.mat(self) -> Cell {
  claim result == @entrance().next(:east)

  Cell { x: 1, y: @entrance_row }
}

pub fn Lobby.is_inside(self, cell: Cell) -> Bool {
  1 <= cell.x <= @width and 1 <= cell.y <= @height
}

// Whether the cell is a room or the entrance.
pub spec fn Lobby.is_doorway(self, cell: Cell) -> Bool {
  not @is_inside(cell) and (@rooms.has(cell) or cell == @entrance())
}

pub fn Lobby.is_floor(self, cell: Cell) -> Bool { @is_inside(cell) and not @palms.has(cell) }

// A post can stand at any corner of a cell that's inside, even against the outer wall.
pub fn Lobby.has_post(self, post: Post) -> Bool {
  1 <= post.x <= @width + 1 and 1 <= post.y <= @height + 1
}

pub fn Lobby.posts(self) -> List<Post> {
  @cells().map(cell => Post { x: cell.x, y: cell.y }).filter(post => @has_post(post))
}

pub fn Lobby.tile(self, cell: Cell) -> Tile {
  spec is_indoors = 0 < cell.x < @width + 1 and 0 < cell.y < @height + 1
  claim (result == :floor) == (is_indoors and not @palms.has(cell))
  claim (result is :room(_)) == (not is_indoors and @rooms.has(cell))
  claim if result is :room(room) { @rooms[room] == cell }

  if @is_floor(cell) { return :floor }
  if @is_inside(cell) { return :palm }
  if @rooms.find(cell) is some(room) { return :room(room) }
  if cell == @entrance() { :entrance } else { :wall }
}

// Every cell, with the outer wall's, row by row.
pub fn Lobby.cells(self) -> List<Cell> {
  var cells = List<Cell>()
  for y in 0..=@height + 1 {
    for x in 0..=@width + 1 { cells.push(Cell { x, y }) }
  }

  cells
}

// Reads a lobby that's drawn in the source. `>` is the entrance, `*` is a palm, and the digits are
// the rooms, from 1.
pub fn from_drawing(drawing: Str) -> Lobby {
  rows = drawing.lines()
  var rooms = List<Cell>()
  for digit in "123456".bytes { rooms.append(find_all(rows, digit)) }

  Lobby {
    width: rows[0].size - 2,
    height: rows.size - 2,
    entrance_row: find_all(rows, '>')[0].y,
    rooms,
    palms: find_all(rows, '*'),
  }
}

fn find_all(rows: [Str], wanted: u8) -> List<Cell> {
  var cells = List<Cell>()
  for y, row in rows {
    for x, symbol in row.bytes {
      if symbol == wanted { cells.push(Cell { x, y }) }
    }
  }

  cells
}
