// Lobbies that people design for themselves, and the short codes that they're kept in.
import ./door { Shape }
import ./grid { Cell, Heading }
import ./lobby { Lobby, max_guests }
import ./night { Night }
import ./plan { Refusal }

const doors_of_each_shape = 6
const bare = Lobby { width: 9, height: 7, entrance_row: 4, rooms: [], palms: [] }

pub const stock: List<Shape> = Shape.all.flat_map(shape => List.filled(doors_of_each_shape, shape))
pub const first_lobby: Lobby = read_lobby("k4d8h8e5i5e2i2") else panic("the first lobby is sound")

// Plants or digs up a palm on the floor, or opens or bricks up a room in the wall.
pub fn toggled(lobby: Lobby, cell: Cell) -> Lobby {
  claim if succeeds and is_playable(lobby) { is_playable(result) }

  // No other palm or room comes or goes.
  claim if succeeds {
    every other: Cell {
      if other != cell {
        result.palms.has(other) == lobby.palms.has(other)
          and result.rooms.has(other) == lobby.rooms.has(other)
      }
    }
  }

  if cell == lobby.entrance() or cell == lobby.mat() { fail Refusal.blocks_entrance }
  var changed = copy lobby
  match lobby.tile(cell) {
    :floor => changed.palms.push(cell)
    :palm => changed.palms.retain(palm => palm != cell)
    :room(_) if lobby.rooms.size == 1 => fail Refusal.last_room
    :room(room) => _ = changed.rooms.remove(room)
    else => {
      if not faces_floor(lobby, cell) { fail Refusal.in_corner }
      if lobby.rooms.size >= max_guests { fail Refusal.coach_is_full }
      changed.rooms.push(cell)
    }
  }

  changed
}

pub spec fn is_playable(lobby: Lobby) -> Bool {
  1 <= lobby.rooms.size <= 6 and lobby.is_floor(lobby.mat())
}

pub fn faces_floor(lobby: Lobby, cell: Cell) -> Bool {
  Heading.all.any(side => lobby.is_inside(cell.next(side)))
}

// The lobby with each guest booked into the room that they found, if they all found different ones.
pub fn rebooked(lobby: Lobby, night: Night) -> Lobby? {
  spec guests = night.last_scene().guests
  claim if result is some(booked) {
    booked == Lobby { ..lobby, rooms: booked.rooms }
      and booked.rooms.size == guests.size
      and every who, guest in guests {
        guest is :in_room(room) and booked.rooms[who] == lobby.rooms[room]
      }
  }

  // A room that's listed twice would be bricked up when the lobby is read back.
  claim if result is some(booked) {
    every later, room in booked.rooms {
      every earlier in 0..later { booked.rooms[earlier] != room }
    }
  }

  // It's refused only if somebody is still out, or shares a room.
  claim if result is none {
    any who, guest in guests {
      if guest is :in_room(room) {
        any earlier in 0..who {
          guests[earlier] is :in_room(other) and lobby.rooms.get(other) == lobby.rooms.get(room)
        }
      }
    }
  }

  var rooms = List<Cell>()
  for guest in night.last_scene().guests {
    :in_room(room) = guest else return none
    if rooms.has(lobby.rooms[room]) { return none }
    rooms.push(lobby.rooms[room])
  }

  Lobby { ..lobby, rooms }
}

// A lobby's code lists the cells to toggle in a bare one, each as a letter and a digit.
pub fn lobby_code(lobby: Lobby) -> Text {
  (lobby.rooms + lobby.palms).map(cell => "{Char(u8(cell.x) + 'a')}{cell.y}").join("")
}

pub fn read_lobby(code: Str) -> Lobby? {
  claim if result is some(read_back) { is_playable(read_back) }
  claim never panics

  var built = bare
  for pair in code.bytes.chunks(2) {
    [column, row] = pair else return none
    built = toggled(built, Cell { x: Int(column) - 'a', y: Int(row) - '0' }) catch _ { return none }
  }

  if built.rooms.is_empty() { none } else { built }
}
