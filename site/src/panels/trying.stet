// The click or the drop that the player is thinking of, and the night that would follow it. This
// only reads the game, so looking changes nothing.
import ../rules/door { Door, Post }
import ../rules/plan { Plan }
import ../state/game
import ./dragging

var hovered: Post? = none

pub fn point_at(post: Post?) { @hovered = post }

pub fn stop() {
  @hovered = none
  dragging.cancel()
}

// `from` is the post of the door that's being dragged, if one is.
data Aim { from: Post?, to: Post }

live aim = find_aim()

fn find_aim() -> Aim? {
  if dragging.drag is some(drag) {
    return if drag.to == drag.from { none } else { Aim { from: drag.from, to: drag.to } }
  }

  Aim { from: none, to: try @hovered }
}

// This is none if nothing is aimed at, or the change would be refused.
live tried = preview()

fn preview() -> Plan? {
  Aim { from, to } = try @aim
  if from is some(held) { game.preview_drop(held, to) } else { game.preview(to) }
}

// The door that the change would stand on the post, unless it's a drop off the floor.
pub live door = find_door()

fn find_door() -> Door? {
  changed = try @tried
  changed.doors[try changed.door_at(try @aim?.to)]
}

pub live night = if @tried is some(changed) { changed.play() } else { game.tonight }
