import random
import ./floors { Floor }
import ./grid { Heading }
import ./plan { Refusal }

// A player's guess. Half of its doors are on posts that the solution uses, for any kind of door.
fn guess(floor: Floor, seed: u64) -> Plan {
  var rng = random.new(seed)
  var doors = List<Door>()
  for shape in floor.stock() {
    posts = if rng.chance(0.5) {
      floor.solution.map(door => door.post)
    } else {
      floor.lobby.posts()
    }

    doors.push(Door {
      post: posts[rng.below(posts.size)],
      shape,
      facing: Heading.all[rng.below(4)],
    })
  }

  rng.shuffle(edit doors)
  Plan(floor.lobby, floor.stock(), doors: doors)
}

// The player takes away any door that's in the way, and clicks the post until its door matches.
fn copy_hint(edit plan: Plan, wanted: Door, solution: [Door]) {
  plan.set_doors(plan.doors.filter(door => not wanted.circle().any(cell => door.covers(cell))))
  bring_door(edit plan, wanted, solution)
  for _ in Heading.all {
    if not plan.has(wanted) {
      plan.rotate(plan.door_at(wanted.post) else panic("it's there"))
    }
  }
}

test "from any start, a hint for each door is enough to win" (seed: u64) {
  for floor in floors.all {
    var plan = guess(floor, seed)
    for _ in floor.solution {
      if next(plan, floor.solution) is some(wanted) { copy_hint(edit plan, wanted, floor.solution) }
    }

    expect plan.play().is_won()
  }
}

// A guess with every door that fits installed, most of them on or near their proper posts.
fn near_miss(floor: Floor, seed: u64) -> Plan {
  var rng = random.new(seed)
  var plan = Plan(floor.lobby, floor.stock())
  var rights = copy floor.solution
  rng.shuffle(edit rights)
  for right in rights {
    spread = [0, 1, 2, 9][rng.below(4)]
    var posts = floor.lobby.posts()
    rng.shuffle(edit posts)
    posts.sort_by(
      post => max((post.x - right.post.x).abs(), (post.y - right.post.y).abs()) > spread
    )
    for post in posts {
      plan.install(post, right.shape) catch _ { continue }
      break
    }
  }

  plan
}

// The oldest door of the wanted kind that's off the solution's posts for that kind, and would leave
// no other door in the way.
fn door_to_bring(plan: Plan, wanted: Door, solution: [Door]) -> Door? {
  proper_posts = solution.filter(right => right.shape == wanted.shape).map(right => right.post)
  in_the_way = plan.doors.filter(door => wanted.circle().any(cell => door.covers(cell)))
  plan.doors.first_where(door => {
    door.shape == wanted.shape
      and not proper_posts.has(door.post)
      and in_the_way.all(other => other == door)
  })
}

test "with none to spare, a hint brings the oldest stray that can come, or is refused" (seed: u64) {
  for floor in floors.all {
    before = near_miss(floor, seed)
    for wanted in floor.solution {
      if before.spare(wanted.shape) > 0 or before.door_at(wanted.post) is not none { continue }
      var after = copy before
      if door_to_bring(before, wanted, floor.solution) is some(brought) {
        bring_door(edit after, wanted, floor.solution)
        expect after.doors.map(door => door.post)
          == before.doors.map(door => if door == brought { wanted.post } else { door.post })
      } else {
        expect bring_door(edit after, wanted, floor.solution) fails Refusal.crowded
        expect after == before
      }
    }
  }
}
