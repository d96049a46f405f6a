// The doors that the player has installed in a lobby. Each change proposes a new list of doors, and
// one check decides whether it's allowed.
import ./door { Door, Post, Shape, stand_apart }
import ./grid { Cell, Heading }
import ./lobby { Lobby }
import ./night { Night }

pub table Refusal | message: Str {
  outside         | "A door has to stand inside the lobby."
  in_doorway      | "That would have a door swinging across a doorway."
  buried          | "That would leave a wing stuck inside a wall or between two palms."
  crowded         | "That's too close to another door. Their circles can't share a square."
  out_of_stock    | "There are no more doors of that kind."
  blocks_entrance | "The way in has to stay clear."
  in_corner       | "A room has to open onto the lobby."
  last_room       | "A hotel needs at least one room."
  coach_is_full   | "The coach holds only six guests, so six rooms is the most."
}

// `stock` has every door that may be used, including those that are installed.
pub type Plan {
  pub readonly lobby: Lobby,
  pub readonly stock: List<Shape>,
  pub readonly doors: List<Door>,
}
  claim is_allowed(@lobby, @stock, @doors)

spec fn is_allowed(lobby: Lobby, stock: [Shape], doors: [Door]) -> Bool {
  (every door in doors { fits(lobby, door) })
    and stand_apart(doors)
    and is_within_stock(stock, doors)
}

spec fn is_within_stock(stock: [Shape], doors: [Door]) -> Bool {
  every shape: Shape {
    doors.count(door => door.shape == shape) <= stock.count(kind => kind == shape)
  }
}

spec fn fits(lobby: Lobby, door: Door) -> Bool {
  lobby.has_post(door.post) and is_clear_of_doorways(lobby, door) and is_in_the_open(lobby, door)
}

pub spec fn is_clear_of_doorways(lobby: Lobby, door: Door) -> Bool {
  every cell: Cell { not (door.touches(cell) and lobby.is_doorway(cell)) }
}

// All along each wing, there's floor on at least one side.
spec fn is_in_the_open(lobby: Lobby, door: Door) -> Bool {
  every cell: Cell {
    every heading: Heading {
      if door.lies_across(cell, heading) {
        lobby.is_floor(cell) or lobby.is_floor(cell.next(heading))
      }
    }
  }
}

// Leaves out any door that isn't allowed, since a saved list may have been edited by hand.
pub fn Plan.new(take lobby: Lobby, take stock: List<Shape>, doors: [Door] = []) -> Plan {
  claim result.lobby == old lobby and result.stock == old stock
  claim if is_allowed(old lobby, old stock, doors) { result.doors == doors }

  var plan = Plan { lobby, stock, doors: [] }
  for door in doors {
    _ = plan.set_doors(plan.doors + [door]) catch _ { continue }
  }

  plan
}

pub fn Plan.play(self) -> Night {
  claim result == night.run(@lobby, @doors)

  // Whatever the player has built, no guest gets past a wing without turning its door.
  claim night.wings_hold(@lobby, result.scenes, result.moves)

  // The claims about blame and the forecast hold only for such a night, so this shows that they
  // cover every night that the page plays.
  claim result.has_doors_apart() and result.keeps_the_rules(@lobby)

  night.run(@lobby, @doors)
}

pub fn Plan.spare(self, shape: Shape) -> Int { spare_count(@stock, @doors, shape) }
pub fn Plan.door_at(self, post: Post) -> Size? { @doors.find_where(door => door.post == post) }

// A bar looks the same after half a turn, so this goes by the wings and not by the facing.
pub fn Plan.has(self, wanted: Door) -> Bool {
  @doors.any(
    door => door.post == wanted.post
      and door.shape == wanted.shape
      and door.wings() == wanted.wings()
  )
}

// A new door goes in facing west if it can, which lays a wing across the path of the arrivals.
pub fn Plan.install(edit self, post: Post, shape: Shape) {
  claim every door in old @doors { @doors.has(door) }

  @set_doors(@doors + [fitted(@lobby, Door { post, shape, facing: :west })])
}

// Installs a door, or if they're all in already, brings over the newest of that shape.
pub fn Plan.put(edit self, post: Post, shape: Shape) {
  if @spare(shape) == 0 and @doors.find_last_where(door => door.shape == shape) is some(index) {
    @move(index, post)
  } else {
    @install(post, shape)
  }
}

pub fn Plan.rotate(edit self, index: Size) {
  claim differ_only_at(old @doors, @doors, index)

  var doors = copy @doors
  doors[index] = fitted(@lobby, doors[index].turned(:clockwise))
  @set_doors(doors)
}

pub fn Plan.move(edit self, index: Size, post: Post) {
  claim differ_only_at(old @doors, @doors, index)

  var doors = copy @doors
  doors[index] = fitted(@lobby, Door { ..doors[index], post })
  @set_doors(doors)
}

spec fn differ_only_at(before: [Door], after: [Door], changed: Size) -> Bool {
  before.size == after.size
    and every index, door in before { index == changed or after[index] == door }
}

pub fn Plan.remove(edit self, post: Post) {
  claim every door in old @doors { door.post == post or @doors.has(door) }

  @set_doors(@doors.filter(door => door.post != post))
}

pub fn Plan.set_doors(edit self, take doors: List<Door>) {
  claim succeeds == is_allowed(old @lobby, old @stock, old doors)
  claim if fails { identical(self, old self) } else { @doors == old doors }

  if objection(@lobby, @stock, doors) is some(refusal) { fail refusal }
  @doors = doors
}

pub fn Plan.set_lobby(edit self, take lobby: Lobby) {
  claim succeeds == is_allowed(old lobby, old @stock, old @doors)
  claim if fails { identical(self, old self) } else { @lobby == old lobby and @doors == old @doors }

  if objection(lobby, @stock, @doors) is some(refusal) { fail refusal }
  @lobby = lobby
}

fn objection(lobby: Lobby, stock: [Shape], doors: [Door]) -> Refusal? {
  claim (result is none) == is_allowed(lobby, stock, doors)

  // The reason that's given is true.
  claim match result {
    none => true
    some(:outside) => any door in doors { not lobby.has_post(door.post) }
    some(:in_doorway) => any door in doors { not is_clear_of_doorways(lobby, door) }
    some(:buried) => any door in doors { not is_in_the_open(lobby, door) }
    some(:crowded) => not stand_apart(doors)
    some(:out_of_stock) => not is_within_stock(stock, doors)
    else => false
  }

  for later, door in doors {
    if misfit(lobby, door) is some(refusal) { return refusal }
    if doors[..later].any(other => not are_apart(other, door)) { return :crowded }
  }

  if Shape.all.any(shape => spare_count(stock, doors, shape) < 0) { return :out_of_stock }
  none
}

fn misfit(lobby: Lobby, door: Door) -> Refusal? {
  claim (result is none) == fits(lobby, door)

  if not lobby.has_post(door.post) { return :outside }
  if door.circle().any(cell => lobby.tile(cell) is :room(_) | :entrance) { return :in_doorway }
  if is_buried(lobby, door) { return :buried }
  none
}

// Whether some part of a wing has no floor on either side of it.
fn is_buried(lobby: Lobby, door: Door) -> Bool {
  claim result == not is_in_the_open(lobby, door)

  door.circle().any(cell => {
    not lobby.is_floor(cell) and Heading.all.any(heading => {
      door.spin_from(cell, heading) is not none and not lobby.is_floor(cell.next(heading))
    })
  })
}

// Turns the door clockwise until it fits. If it never does, it's back as it was, to be refused.
fn fitted(lobby: Lobby, door: Door) -> Door {
  var turned = door
  for _ in Heading.all {
    if misfit(lobby, turned) is none { break }
    turned = turned.turned(:clockwise)
  }

  turned
}

fn are_apart(a: Door, b: Door) -> Bool {
  // Doors that share no cell can't swing into each other, and no step meets wings of both.
  claim result == every cell: Cell { not (a.touches(cell) and b.touches(cell)) }

  // If they share any cell, they share this one.
  spec between = Cell {
    x: max(min(a.post.x, b.post.x), max(a.post.x - a.shape.reach, b.post.x - b.shape.reach)),
    y: max(min(a.post.y, b.post.y), max(a.post.y - a.shape.reach, b.post.y - b.shape.reach)),
  }

  gap = max((a.post.x - b.post.x).abs(), (a.post.y - b.post.y).abs())
  prove if gap < a.shape.reach + b.shape.reach { a.touches(between) and b.touches(between) }
  gap >= a.shape.reach + b.shape.reach
}

fn spare_count(stock: [Shape], doors: [Door], shape: Shape) -> Int {
  stock.count(kind => kind == shape) - doors.count(door => door.shape == shape)
}
