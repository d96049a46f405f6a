// The lines that show where guests walk.
import ../rules/grid { Cell }
import ../rules/lobby { Lobby }
import ../rules/night { Night }
import ./layout { center }

// The cells that a guest has been in by the end of this beat, from the entrance on.
fn route(lobby: Lobby, night: Night, who: Size, beat: Size) -> List<Cell> {
  var cells: List<Cell> = [lobby.entrance()]
  for scene in night.scenes[..beat + 1] {
    cell = match scene.guests[who] {
      :on_coach => lobby.entrance()
      :walking(at, _) => at
      :in_room(room) => lobby.rooms[room]
    }

    if cells.last() != some(cell) { cells.push(cell) }
  }

  cells
}

fn points(cells: [Cell]) -> Text {
  cells.map(cell => "{center(cell).x},{center(cell).y}").join(" ")
}

// The first guest's walk is shown in advance. The rest are for the player to work out.
pub view FirstWalk(lobby: Lobby, night: Night) {
  <polyline class="first-walk guest-0" points={points(route(lobby, night, 0, night.length()))}/>
}
