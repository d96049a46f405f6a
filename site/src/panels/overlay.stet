// The buttons that are laid over the lobby's picture, one for each post or for each cell.
import ../picture/layout { Point, cell_size }
import ../rules/door { Post }
import ../rules/grid { Cell }
import ../rules/lobby { Lobby }
import ../rules/workshop
import ../state/game
import ./keys

pub type Layer = posts | cells

// Tab stops only at the button that has the cursor, and the arrow keys move it.
pub data Cursor { x: Int = 2, y: Int = 2 }

// A button that's one cell wide. The children go beside it, in the same box.
pub view Spot(layer: Layer, x: Int, y: Int, edit cursor: Cursor, children: view(), ...button) {
  live lobby = game.plan.lobby
  live middle = layer.middle_of(x, y)
  live is_current = @cursor == Cursor { x, y }

  fn move_focus(event: KeyEvent) {
    heading = keys.arrow(event) else return
    event.prevent_default()
    (next_x, next_y) = (x + heading.dx, y + heading.dy)
    if layer.has(@lobby, next_x, next_y) { Window.focus(layer.id_of(next_x, next_y)) }
  }

  <div
    class="spot"
    class.current={@is_current}
    style.left="{layout.percent_across(@lobby, @middle.x - cell_size / 2)}%"
    style.top="{layout.percent_down(@lobby, @middle.y - cell_size / 2)}%"
    style.width="{layout.percent_of_cell(@lobby)}%"
  >
    <button
      id={layer.id_of(x, y)}
      class="plain"
      tabindex={if @is_current { 0 } else { -1 }}
      on.focus={@cursor = Cursor { x, y }}
      on.keydown={move_focus(event)}
      ...
    ></button>
    children()
  </div>
}

fn Layer.has(self, lobby: Lobby, x: Int, y: Int) -> Bool {
  match self {
    :posts => lobby.has_post(Post { x, y })
    :cells => workshop.faces_floor(lobby, Cell { x, y })
  }
}

fn Layer.middle_of(self, x: Int, y: Int) -> Point {
  match self {
    :posts => layout.point_of(Post { x, y })
    :cells => layout.center(Cell { x, y })
  }
}

fn Layer.id_of(self, x: Int, y: Int) -> HtmlName {
  match self {
    :posts => "post-{x}-{y}"
    :cells => "cell-{x}-{y}"
  }
}
