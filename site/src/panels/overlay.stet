// The buttons that are laid over the lobby's picture, one for each post or for each cell.
import ../rules/door { Post }
import ../rules/grid { Cell }
import ../rules/lobby { Lobby }
import ../rules/workshop
import ../state/game
import ./keys

pub type Layer = posts | cells

// Tab stops only at the button that has the cursor, and the arrow keys move it.
pub data Cursor { x: Int = 2, y: Int = 2 }

pub fn Cursor.is_at(self, x: Int, y: Int) -> Bool { @x == x and @y == y }

// It's told only whether it has the cursor, so that an arrow redraws two buttons and not them all.
pub view OverlayButton(
  layer: Layer,
  x: Int,
  y: Int,
  is_current: Bool,
  on.choose: Cursor,
  ...button,
) {
  <button
    id={layer.id_of(x, y)}
    class="plain"
    tabindex={if is_current { 0 } else { -1 }}
    on.focus={on.choose(Cursor { x, y })}
    on.keydown={move_focus(event, layer, x, y)}
    ...
  ></button>
}

fn move_focus(event: KeyEvent, layer: Layer, x: Int, y: Int) {
  heading = keys.arrow(event) else return
  event.prevent_default()
  (next_x, next_y) = (x + heading.dx, y + heading.dy)
  if layer.has(game.plan.lobby, next_x, next_y) { Window.focus(layer.id_of(next_x, next_y)) }
}

fn Layer.has(self, lobby: Lobby, x: Int, y: Int) -> Bool {
  match self {
    :posts => lobby.has_post(Post { x, y })
    :cells => workshop.faces_floor(lobby, Cell { x, y })
  }
}

fn Layer.id_of(self, x: Int, y: Int) -> HtmlName {
  match self {
    :posts => "post-{x}-{y}"
    :cells => "cell-{x}-{y}"
  }
}
