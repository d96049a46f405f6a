// The workshop's lobby while palms and rooms are being placed, with a button laid over each cell.
import ../picture/board { PlanBoard }
import ../rules/grid { Cell }
import ../rules/names
import ../rules/workshop
import ../state/game
import ./overlay { Cursor, Spot }

pub view Decorator() {
  var cursor = Cursor {}

  live lobby = game.plan.lobby

  <PlanBoard plan={game.plan} night={game.tonight} chosen={game.forecast_guest}/>
  <div role="group" aria-label="Squares">
    for cell in @lobby.cells() if workshop.faces_floor(@lobby, cell) key (cell.x, cell.y) {
      <Spot
        layer={:cells}
        x={cell.x}
        y={cell.y}
        cursor={edit @cursor}
        class="square"
        aria-label="Square {cell.x}, {cell.y}: {describe(cell)}"
        on.click={game.toggle_cell(cell)}
      />
    }
  </div>
}

fn describe(cell: Cell) -> Text {
  match game.plan.lobby.tile(cell) {
    :floor => "floor"
    :wall => "wall"
    :palm => "palm"
    :entrance => "entrance"
    :room(who) => "{names.guest(who)}'s room"
  }
}
