// Dragging a door by its post. The events come from that post's button, which is one cell wide.
import ../rules/door { Post }
import ./game

pub data Drag { pointer: Int, from: Post, to: Post }

pub var drag: Drag? = none

// The browser ends a drag with a click, which mustn't also turn a door or install one.
var has_left_post = false

pub fn begin(event: PointerEvent, post: Post) {
  @has_left_post = false
  is_on_door = event.button == 0 and game.plan.door_at(post) is not none
  @drag = if is_on_door { Drag { pointer: event.id, from: post, to: post } } else { none }
}

pub fn track_pointer(event: PointerEvent) {
  if edit @drag is some(held) and held.pointer == event.id {
    held.to = Post {
      x: held.from.x + whole_cells(event.x / event.width),
      y: held.from.y + whole_cells(event.y / event.height),
    }

    if held.to != held.from { @has_left_post = true }
  }
}

fn whole_cells(cells: F64) -> Int { cells.floor().to_int_clamped(-100, 100) }

pub fn drop(event: PointerEvent) {
  held = @drag else return
  if held.pointer != event.id { return }
  cancel()
  if held.to != held.from { game.drop_door(held.from, held.to) }
}

pub fn cancel() { @drag = none }

// A click that comes from the keyboard has a count of 0.
pub fn is_end_of_drag(click: PointerEvent) -> Bool { @has_left_post and click.click_count > 0 }
