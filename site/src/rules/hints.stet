// Hints lead the player to a floor's own solution, one door at a time.
import ./door { Door }
import ./plan { Plan }

// `:try_this` shows one door of the floor's own solution.
pub type Hint = try_this(Door) | already_solved

// Whether the hint goes, after a change that leaves this plan. A door shows until it's been copied,
// but after any change, the doors may no longer win.
pub fn Hint.is_ended_by(self, changed: Plan) -> Bool {
  match self {
    :try_this(door) => changed.has(door)
    :already_solved => true
  }
}

pub fn next(plan: Plan, solution: [Door]) -> Door? {
  solution.first_where(door => not plan.has(door))
}

// A stray is a door on a post where the solution doesn't have its kind, whichever way it's facing.
fn is_stray(door: Door, solution: [Door]) -> Bool {
  not solution.any(right => right.post == door.post and right.shape == door.shape)
}

// Stands a door of the wanted shape on the wanted post. With none to spare, it brings over the
// oldest stray whose move is allowed.
pub fn bring_door(edit plan: Plan, wanted: Door, solution: [Door]) {
  // Bringing a door to a hint never costs the player a door that's on its proper post.
  claim every door in (old plan).doors {
    if is_on_proper_post(door, solution) { plan.doors.has(door) }
  }

  claim if succeeds {
    any door in plan.doors { door.post == wanted.post and door.shape == wanted.shape }
  }

  // With none to spare, it's refused only if no stray could be dragged there.
  claim if (old plan).spare(wanted.shape) == 0 and fails {
    every index in 0..(old plan).doors.size {
      not could_come_over(old plan, index, wanted, solution)
    }
  }

  if plan.spare(wanted.shape) == 0 {
    for index, door in copy plan.doors {
      invariant identical(plan, old plan)

      if door.shape == wanted.shape and is_stray(door, solution) {
        plan.move(index, wanted.post) catch _ { continue }
        return
      }
    }
  }

  plan.install(wanted.post, wanted.shape)
}

// The claims go by this and not by `is_stray`, so that a slip in that can't change both.
spec fn is_on_proper_post(door: Door, solution: [Door]) -> Bool {
  any right in solution { right.post == door.post and right.shape == door.shape }
}

spec fn could_come_over(plan: Plan, index: Size, wanted: Door, solution: [Door]) -> Bool {
  door = plan.doors[index]
  if door.shape != wanted.shape or is_on_proper_post(door, solution) { return false }

  var trial = plan
  trial.move(index, wanted.post) catch _ { return false }
  true
}
