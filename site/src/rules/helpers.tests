import random
import ./door { Door, Post, Shape }
import ./grid { Heading }
import ./plan { Plan }
import ./workshop

// A lobby that's built by the workshop's own clicks, with palms and doors that range from none to
// a crush. Generated lists of clicks are too short for guests to get in each other's way.
pub fn workshop_plan(seed: u64) -> Plan {
  var rng = random.new(seed)
  var hall = copy workshop.first_lobby
  (palm_chance, room_chance) = (0.4 * rng.float() * rng.float(), 0.3 * rng.float())
  var cells = hall.cells()
  rng.shuffle(edit cells)
  for cell in cells {
    chance = match hall.tile(cell) {
      :floor => palm_chance
      :wall => room_chance
      else => 0.8
    }

    if rng.chance(chance) {
      hall = workshop.toggled(hall, cell) catch _ { continue }
    }
  }

  var wanted = List<Door>()
  for _ in 0..rng.below(40) {
    post = Post { x: 1 + rng.below(hall.width + 1), y: 1 + rng.below(hall.height + 1) }
    wanted.push(Door { post, shape: Shape.all[rng.below(4)], facing: Heading.all[rng.below(4)] })
  }

  Plan(hall, workshop.stock, doors: wanted)
}
