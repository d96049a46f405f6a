// Hints lead the player to a floor's own solution, one door at a time.
import ./door { Door }
import ./plan { Plan }

pub fn next(plan: Plan, solution: [Door]) -> Door? {
  solution.first_where(door => not plan.has(door))
}

// Stands a door of the wanted shape on the wanted post. With none to spare, it brings over the
// oldest stray whose move is allowed.
pub fn bring_door(edit plan: Plan, wanted: Door, solution: [Door]) {
  // Bringing a door to a hint never costs the player a door that's on its proper post.
  claim every door in (old plan).doors {
    if any right in solution { right.post == door.post and right.shape == door.shape } {
      plan.doors.has(door)
    }
  }

  claim if succeeds {
    any door in plan.doors { door.post == wanted.post and door.shape == wanted.shape }
  }

  // With none to spare, it's refused only if no stray could be dragged there.
  claim if (old plan).spare(wanted.shape) == 0 and fails {
    every index in 0..(old plan).doors.size {
      not could_come_over(old plan, index, wanted, solution)
    }
  }

  if plan.spare(wanted.shape) == 0 {
    for index, door in copy plan.doors {
      invariant identical(plan, old plan)

      is_stray = not solution.any(right => right.post == door.post and right.shape == door.shape)
      if door.shape == wanted.shape and is_stray {
        plan.move(index, wanted.post) catch _ { continue }
        return
      }
    }
  }

  plan.install(wanted.post, wanted.shape)
}

spec fn could_come_over(plan: Plan, index: Size, wanted: Door, solution: [Door]) -> Bool {
  door = plan.doors[index]
  if door.shape != wanted.shape { return false }
  if any right in solution { right.post == door.post and right.shape == door.shape } {
    return false
  }

  var trial = plan
  trial.move(index, wanted.post) catch _ { return false }
  true
}
