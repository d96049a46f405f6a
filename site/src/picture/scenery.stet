// The parts of the picture that never move.
import ../rules/grid { Cell }
import ../rules/lobby { Lobby }
import ../rules/names
import ./layout { cell_size, center, move_to }

// The children are drawn on the floor, under the palms' leaves.
pub view Scenery(lobby: Lobby, children: view()) {
  <Floor lobby={lobby}/>
  children()
  <Walls lobby={lobby}/>
  <Entrance lobby={lobby}/>
  for who, cell in lobby.rooms key who { <Room lobby={lobby} cell={cell} who={who}/> }
  for cell in lobby.palms key (cell.x, cell.y) { <Palm cell={cell}/> }
}

view Floor(lobby: Lobby) {
  <rect
    class="marble"
    x={cell_size}
    y={cell_size}
    width={lobby.width * cell_size}
    height={lobby.height * cell_size}
  />
  <path class="checks" d={dark_squares(lobby)}/>
}

fn dark_squares(lobby: Lobby) -> Text {
  lobby.cells()
    .filter(cell => lobby.is_inside(cell) and (cell.x + cell.y) % 2 == 0)
    .map(cell => "M{cell.x * cell_size} {cell.y * cell_size}h100v100h-100z")
    .join("")
}

// The wall is a frame round the floor, which also hides any part of a door's circle that's in it.
view Walls(lobby: Lobby) {
  live width = lobby.width * cell_size
  live height = lobby.height * cell_size
  live inner = "M100 100h{@width}v{@height}h{-@width}z"

  <path class="wall" d="M0 0h{@width + 200}v{@height + 200}H0z{@inner}"/>
  <rect class="inlay" x="22" y="22" width={@width + 156} height={@height + 156}/>
  <rect class="inlay faint" x="34" y="34" width={@width + 132} height={@height + 132}/>
  <rect class="skirting" x="96" y="96" width={@width + 8} height={@height + 8}/>
}

view Entrance(lobby: Lobby) {
  <g transform={move_to(center(lobby.entrance()))}>
    <rect class="carpet" x="-72" y="-38" width="124" height="76"/>
    <path class="carpet-edge" d="M-72 -31H52M-72 31H52"/>
    <path class="carpet-edge" d="M-8 -13l14 13l-14 13M14 -13l14 13l-14 13"/>
  </g>
}

// A room is drawn opening to the south, and then turned to face the lobby.
view Room(lobby: Lobby, cell: Cell, who: Size) {
  <g class="room guest-{who}" transform={move_to(center(cell))}>
    <g transform="rotate({doorway_angle(lobby, cell)})">
      <path class="room-floor" d="M-46 51V-22l10 -10v-8h10l6 -6h40l6 6h10v8l10 10V51"/>
    </g>
    <text y="-4">{names.guest(who)}</text>
  </g>
}

fn doorway_angle(lobby: Lobby, cell: Cell) -> Int {
  if cell.y == 0 { 0 } else if cell.y > lobby.height { 180 } else if cell.x == 0 { 270 } else { 90 }
}

view Palm(cell: Cell) {
  <g class="palm" transform={move_to(center(cell))}>
    <rect class="pot" x="-43" y="-43" width="86" height="86" rx="10"/>
    <circle class="soil" r="31"/>
    for leaf in 0..9 {
      <path
        class="leaf"
        class.pale={leaf % 2 == 0}
        d="M0 0Q22 -15 47 0Q22 15 0 0H36"
        transform="rotate({leaf * 160 + cell.x * 17 + cell.y * 29})"
      />
    }
    <circle class="soil" r="4"/>
  </g>
}

// An open-topped coach, seen from above.
pub view Coach(lobby: Lobby) {
  <g transform="{move_to(layout.seat(lobby, 0))} scale(1 {layout.coach_direction(lobby)})">
    for y in [-78, 186] {
      <rect class="tires" x="-48" y={y} width="96" height="44" rx="9"/>
    }
    <rect class="coachwork" x="-28" y="-118" width="56" height="70" rx="16"/>
    <path class="trim" d="M0 -114v40M-14 -108v34M14 -108v34"/>
    <rect class="coachwork" x="-42" y="-68" width="84" height="334" rx="22"/>
    <rect class="cabin" x="-33" y="-34" width="66" height="290" rx="12"/>
    <path class="windshield" d="M-30 -46q30 -16 60 0"/>
    for row in 0..5 {
      <rect class="bench" x="-28" y={row * 56 - 16} width="56" height="38" rx="8"/>
    }
  </g>
}
