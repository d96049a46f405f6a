// The click or the drop that the player is thinking of, and the night that would come of it. This
// only reads the game, so looking changes nothing.
import ../rules/door { Door, Post }
import ../rules/plan { Plan }
import ./dragging
import ./game
import ./saved

var hovered: Post? = none
var focused: Post? = none
var is_keyboard_last = true

pub fn point_at(post: Post?) { @hovered = post }
pub fn focus_on(post: Post?) { @focused = post }
pub fn notice_keyboard() { @is_keyboard_last = true }

// A post that scrolls under a resting pointer is hovered, but the pointer hasn't been used.
task notice_pointer {
  run while @is_keyboard_last

  await Window.wait_for(["pointermove", "pointerdown"])
  @is_keyboard_last = false
}

pub fn stop() {
  (@hovered, @focused) = (none, none)
  dragging.cancel()
}

// `from` is the post of the door that's being dragged, if one is.
data Aim { from: Post?, to: Post }

live aim = find_aim()

fn find_aim() -> Aim? {
  if dragging.drag is some(drag) {
    return if drag.to == drag.from { none } else { Aim { from: drag.from, to: drag.to } }
  }

  Aim { from: none, to: try if @is_keyboard_last { @focused } else { @hovered } }
}

// This is none if nothing is aimed at, or the change would be refused.
live tried = preview()

fn preview() -> Plan? {
  Aim { from, to } = try @aim
  if from is some(held) { game.preview_drop(held, to) } else { game.preview(to) }
}

// The door that the change would stand on the post, unless it's a drop off the floor.
pub live faint_door = find_faint_door()

fn find_faint_door() -> Door? {
  changed = try @tried
  changed.doors[try changed.door_at(try @aim?.to)]
}

pub live night = if saved.is_forecast_on and @tried is some(changed) {
  changed.play()
} else {
  game.tonight
}
