// The workshop's lobby while palms and rooms are being placed, with a button laid over each cell.
import ../picture/board { PlanBoard }
import ../picture/layout { cell_size }
import ../rules/grid { Cell }
import ../rules/names
import ../rules/workshop
import ../state/game
import ./keys

pub view Decorator() {
  // Tab stops only at this cell, and the arrow keys move it.
  var cursor = Cell { x: 2, y: 2 }

  live lobby = game.plan.lobby

  <PlanBoard plan={game.plan} night={game.tonight} chosen={game.forecast_guest}/>
  <div role="group" aria-label="Squares">
    for cell in @lobby.cells() if workshop.faces_floor(@lobby, cell) key (cell.x, cell.y) {
      <button
        id="cell-{cell.x}-{cell.y}"
        class="plain square"
        style.left="{layout.percent_across(@lobby, cell.x * cell_size)}%"
        style.top="{layout.percent_down(@lobby, cell.y * cell_size)}%"
        style.width="{layout.percent_of_cell(@lobby)}%"
        aria-label="Square {cell.x}, {cell.y}: {describe(cell)}"
        tabindex={if cell == @cursor { 0 } else { -1 }}
        on.focus={@cursor = cell}
        on.keydown={on_key(event, cell)}
        on.click={game.toggle_cell(cell)}
      ></button>
    }
  </div>
}

fn on_key(event: KeyEvent, cell: Cell) {
  next = cell.next(keys.arrow(event) else return)
  event.prevent_default()
  if workshop.faces_floor(game.plan.lobby, next) { Window.focus("cell-{next.x}-{next.y}") }
}

fn describe(cell: Cell) -> Text {
  match game.plan.lobby.tile(cell) {
    :floor => "floor"
    :wall => "wall"
    :palm => "palm"
    :entrance => "entrance"
    :room(who) => "{names.guest(who)}'s room"
  }
}
