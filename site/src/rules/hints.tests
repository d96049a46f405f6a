import random
import ./floors { Floor }
import ./grid { Heading }

// A player's guess. Half of its doors are on posts that the solution uses, for any kind of door.
fn guess(floor: Floor, seed: u64) -> Plan {
  var rng = random.new(seed)
  var doors = List<Door>()
  for shape in floor.stock() {
    posts = if rng.chance(0.5) {
      floor.solution.map(door => door.post)
    } else {
      floor.lobby.posts()
    }

    doors.push(Door {
      post: posts[rng.below(posts.size)],
      shape,
      facing: Heading.all[rng.below(4)],
    })
  }

  rng.shuffle(edit doors)
  Plan(floor.lobby, floor.stock(), doors: doors)
}

// The player takes away any door that's in the way, and clicks the post until its door matches.
fn copy_hint(edit plan: Plan, wanted: Door, solution: [Door]) {
  plan.set_doors(plan.doors.filter(door => not wanted.drum().any(cell => door.covers(cell))))
  follow(edit plan, wanted, solution)
  for _ in Heading.all {
    if not plan.has(wanted) {
      plan.rotate(plan.door_at(wanted.post) else panic("it's there"))
    }
  }
}

test "from any start, a hint for each door is enough to win" (seed: u64) {
  for floor in floors.all {
    var plan = guess(floor, seed)
    for _ in floor.solution {
      if next(plan, floor.solution) is some(wanted) { copy_hint(edit plan, wanted, floor.solution) }
    }

    expect plan.play().is_won()
  }
}
