// The workshop's lobby while palms and rooms are being placed, with a button laid over each cell.
import ../picture/board { PlanBoard }
import ../picture/layout
import ../rules/grid { Cell }
import ../rules/names
import ../rules/workshop
import ../state/game
import ./overlay { Cursor, OverlayButton }

pub view Decorator() {
  var cursor = Cursor {}

  live lobby = game.plan.lobby

  <PlanBoard plan={game.plan} night={game.tonight} chosen={game.forecast_guest}/>
  <div role="group" aria-label="Squares">
    for cell in @lobby.cells() if workshop.faces_floor(@lobby, cell) key (cell.x, cell.y) {
      patch = layout.patch_round(@lobby, layout.center(cell))
      <OverlayButton
        layer={:cells}
        x={cell.x}
        y={cell.y}
        is_current={@cursor.is_at(cell.x, cell.y)}
        on.choose={@cursor = value}
        class="square"
        style.left="{patch.left}%"
        style.top="{patch.top}%"
        style.width="{patch.width}%"
        aria-label="Square {cell.x}, {cell.y}: {describe(cell)}"
        on.click={game.toggle_cell(cell)}
      />
    }
  </div>
}

fn describe(cell: Cell) -> Text {
  match game.plan.lobby.tile(cell) {
    :floor => "floor"
    :wall => "wall"
    :palm => "palm"
    :entrance => "entrance"
    :room(who) => "{names.guest(who)}'s room"
  }
}
