// What's drawn over the lobby to explain it.
import ../rules/beat { Move }
import ../rules/blame { Detour }
import ../rules/door { Door }
import ../rules/grid { Cell }
import ../rules/lobby { Lobby }
import ../rules/names
import ../rules/scene { Scene }
import ../rules/story
import ../rules/thin_wings
import ./figures
import ./layout { Point, cell_size, center, move_to, point_of }

// Where a hint says to put a door.
pub view Blueprint(door: Door) {
  <g class="blueprint" transform={move_to(point_of(door.post))}>
    <path d={figures.wings_path(door)}/>
    <circle r="27"/>
  </g>
}

// A door's wings as a guest will find them. Each is tipped with the hat of whoever left it there,
// since Ben's are as blue as a hint. They leave the hub clear, which may have a number on it.
pub view ThinWings(thin: thin_wings.ThinWings) {
  live door = thin.door
  live length = @door.shape.reach * cell_size - 20

  <g class="thin-wings guest-{thin.turned_by}" transform={move_to(point_of(@door.post))}>
    for side in @door.wings() {
      (x, y) = (side.dx * @length, side.dy * @length)
      line = "M{side.dx * 19} {side.dy * 19}L{x} {y}"
      <g class="toward-{side.name}">
        <path class="edge" d={line}/>
        <circle cx={x} cy={y} r="13"/>
        <path d={line}/>
        <text x={x} y={y + 6}>{names.initial(thin.turned_by)}</text>
      </g>
    }
  </g>
}

// The square on which a guest parts from the one that they follow.
pub view PartingSquare(cell: Cell, who: Size) {
  <rect
    class="parting guest-{who}"
    transform={move_to(center(cell))}
    x="-42"
    y="-42"
    width="84"
    height="84"
    rx="12"
  />
}

// The lights go down once everyone is in the right room.
pub view Dusk(lobby: Lobby, has_fallen: Bool) {
  <rect
    class="dusk"
    class.has-fallen={has_fallen}
    x={cell_size}
    y={cell_size}
    width={lobby.width * cell_size}
    height={lobby.height * cell_size}
  />
}

// Rings whatever kept a door from turning in this beat, and only once if it stopped two guests.
pub view Jams(moves: List<Move>) {
  for cell in Set.of(moves.filter_map(move => move.jammed_on())) key (cell.x, cell.y) {
    <rect
      class="jam"
      transform={move_to(center(cell))}
      x="-47"
      y="-47"
      width="94"
      height="94"
      rx="14"
    />
  }
}

// A room gets a tick once its own guest is in it, and a question mark if a stranger is.
pub view RoomBadges(lobby: Lobby, scene: Scene) {
  for room, cell in lobby.rooms key room {
    lodgers = scene.guests.count(guest => guest == :in_room(room))
    if lodgers == 0 { continue }
    is_right = lodgers == 1 and scene.guests[room] == :in_room(room)
    <g
      class="room-badge"
      class.is-right={is_right}
      transform="{move_to(center(cell))} translate(36 -36)"
    >
      if is_right { <circle class="chime" r="14"/> }
      <circle r="14"/>
      <text y="7">
        if is_right { "✓" } else { "?" }
      </text>
    </g>
  }
}

// Rings the door that misled a guest, in the color of whoever is to blame, and labels it.
pub view Accusation(lobby: Lobby, door: Door, detour: Detour) {
  live post = point_of(door.post)
  live radius = door.shape.reach * cell_size

  <g class="accusation {layout.color_class(detour.culprit())}">
    <circle class="halo" cx={@post.x} cy={@post.y} r={@radius}/>
    <g transform={move_to(label_place(lobby, @post, @radius))}>
      <rect x="-170" y="-23" width="340" height="46" rx="23"/>
      <text y="9">
        if detour.blocker is some(blocker) {
          {story.in_the_way(blocker)}
        } else if detour.last_turn is some(turn) {
          "{names.guest(turn.guest)} turned it at beat {turn.beat}"
        } else {
          "As you installed it"
        }
      </text>
    </g>
  </g>
}

// The label goes above the door if there's room, and never off the side of the picture.
fn label_place(lobby: Lobby, post: Point, radius: Int) -> Point {
  above = post.y - radius - 20
  Point {
    x: post.x.clamp(270, (lobby.width + 2) * cell_size - 270),
    y: if above > cell_size / 2 { above } else { post.y + radius + 20 },
  }
}
