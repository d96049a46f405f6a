// The lines that show where guests walk.
import ../rules/grid { Cell }
import ../rules/lobby { Lobby }
import ../rules/night { Night }
import ../rules/scene { Guest }
import ./layout { center }
import ./motion { Playhead, mix }

// The cells that a guest has been in by the end of this beat, from the entrance on.
fn route(lobby: Lobby, night: Night, who: Size, beat: Size) -> List<Cell> {
  var cells: List<Cell> = [lobby.entrance()]
  for scene in night.scenes[..beat + 1] {
    cell = cell_of(lobby, scene.guests[who])
    if cells.last() != some(cell) { cells.push(cell) }
  }

  cells
}

fn cell_of(lobby: Lobby, guest: Guest) -> Cell {
  match guest {
    :on_coach => lobby.entrance()
    :walking(cell, _) => cell
    :in_room(room) => lobby.rooms[room]
  }
}

fn points(cells: [Cell]) -> Text {
  cells.map(cell => "{center(cell).x},{center(cell).y}").join(" ")
}

// A guest's whole walk, shown in advance. One who never gets in has none.
pub view DottedLine(lobby: Lobby, night: Night, who: Size) {
  cells = route(lobby, night, who, night.length())

  if cells.size > 1 {
    <polyline class="dotted-line guest-{who}" points={points(cells)}/>
  }
}

// The thread that a guest has unwound so far. Each is set a little to one side, so that guests who
// went the same way show side by side.
pub view Thread(lobby: Lobby, night: Night, who: Size, now: Playhead, ...g) {
  live done = now.beats_done()
  live laid = points(route(lobby, night, who, @done))
  live from = center(cell_of(lobby, night.scenes[@done].guests[who]))
  live to = center(cell_of(lobby, night.scenes[now.beat].guests[who]))
  live offset = 5 * (2 * who + 1 - lobby.rooms.size)

  <g class="thread guest-{who}" transform="translate({@offset} {@offset})" ...>
    <polyline points={@laid}/>
    <line
      x1={@from.x}
      y1={@from.y}
      x2={mix(F64(@from.x), F64(@to.x), now.progress)}
      y2={mix(F64(@from.y), F64(@to.y), now.progress)}
    />
  </g>
}
