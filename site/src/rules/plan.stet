// The doors that the player has installed in a lobby. Each change proposes a new list of doors, and
// one check decides whether it's allowed.
import ./door { Door, Post, Shape }
import ./grid { Cell, Heading }
import ./lobby { Lobby }

pub table Refusal | message: Str {
  outside         | "A door has to stand inside the lobby."
  in_doorway      | "That would have a door swinging across a doorway."
  buried          | "That would leave a wing stuck inside a wall or between two palms."
  crowded         | "That's too close to another door. Their circles can't overlap."
  out_of_stock    | "There are no more doors of that kind."
  blocks_entrance | "The way in has to stay clear."
  in_corner       | "A room has to open onto the lobby."
  last_room       | "A hotel needs at least one room."
  coach_is_full   | "The coach holds only six guests, so six rooms is the most."
}

// `stock` has every door that may be used, including those that are installed.
pub type Plan {
  pub readonly lobby: Lobby,
  pub readonly stock: List<Shape>,
  pub readonly doors: List<Door>,
}
  claim is_allowed(@lobby, @stock, @doors)

spec fn is_allowed(lobby: Lobby, stock: [Shape], doors: [Door]) -> Bool {
  (every door in doors { misfit(lobby, door) is none })
    and (every later, door in doors {
      every earlier in 0..later { are_apart(doors[earlier], door) }
    })
    and (every shape: Shape { spare_count(stock, doors, shape) >= 0 })
}

// Leaves out any door that isn't allowed, since a saved list may have been edited by hand.
pub fn Plan.new(take lobby: Lobby, take stock: List<Shape>, doors: [Door] = []) -> Plan {
  var plan = Plan { lobby, stock, doors: [] }
  for door in doors {
    _ = plan.set_doors(plan.doors + [door]) catch _ { continue }
  }

  plan
}

pub fn Plan.spare(self, shape: Shape) -> Int { spare_count(@stock, @doors, shape) }
pub fn Plan.door_at(self, post: Post) -> Size? { @doors.find_where(door => door.post == post) }

// A bar looks the same after half a turn, so this goes by the wings and not by the facing.
pub fn Plan.has(self, wanted: Door) -> Bool {
  @doors.any(
    door => door.post == wanted.post
      and door.shape == wanted.shape
      and door.wings() == wanted.wings()
  )
}

// A new door goes in facing west if it can, which lays a wing across the path of the arrivals.
pub fn Plan.install(edit self, post: Post, shape: Shape) {
  @set_doors(@doors + [fitted(@lobby, Door { post, shape, facing: :west })])
}

// Installs a door, or if they're all in already, brings over the newest of that shape.
pub fn Plan.put(edit self, post: Post, shape: Shape) {
  if @spare(shape) == 0 and @doors.find_last_where(door => door.shape == shape) is some(index) {
    @move(index, post)
  } else {
    @install(post, shape)
  }
}

pub fn Plan.rotate(edit self, index: Size) {
  var doors = copy @doors
  doors[index] = fitted(@lobby, doors[index].turned(:clockwise))
  @set_doors(doors)
}

pub fn Plan.move(edit self, index: Size, post: Post) {
  var doors = copy @doors
  doors[index] = fitted(@lobby, Door { ..doors[index], post })
  @set_doors(doors)
}

pub fn Plan.remove(edit self, post: Post) { @set_doors(@doors.filter(door => door.post != post)) }

pub fn Plan.set_doors(edit self, take doors: List<Door>) {
  claim succeeds == is_allowed(old @lobby, old @stock, old doors)
  claim if fails { identical(self, old self) } else { @doors == old doors }

  if objection(@lobby, @stock, doors) is some(refusal) { fail refusal }
  @doors = doors
}

pub fn Plan.set_lobby(edit self, take lobby: Lobby) {
  claim if fails { identical(self, old self) }

  if objection(lobby, @stock, @doors) is some(refusal) { fail refusal }
  @lobby = lobby
}

fn objection(lobby: Lobby, stock: [Shape], doors: [Door]) -> Refusal? {
  claim (result is none) == is_allowed(lobby, stock, doors)

  for later, door in doors {
    if misfit(lobby, door) is some(refusal) { return refusal }
    if doors[..later].any(other => not are_apart(other, door)) { return :crowded }
  }

  if Shape.all.any(shape => spare_count(stock, doors, shape) < 0) { return :out_of_stock }
  none
}

fn misfit(lobby: Lobby, door: Door) -> Refusal? {
  if not lobby.has_post(door.post) { return :outside }
  if door.drum().any(cell => lobby.tile(cell) is :room(_) | :entrance) { return :in_doorway }
  if is_buried(lobby, door) { return :buried }
  none
}

// Whether some part of a wing has no floor on either side of it.
fn is_buried(lobby: Lobby, door: Door) -> Bool {
  door.drum().any(cell => {
    not lobby.is_floor(cell) and Heading.all.any(heading => {
      door.spin_from(cell, heading) is not none and not lobby.is_floor(cell.next(heading))
    })
  })
}

// Turns the door clockwise until it fits. If it never does, it's back as it was, to be refused.
fn fitted(lobby: Lobby, door: Door) -> Door {
  var turned = door
  for _ in Heading.all {
    if misfit(lobby, turned) is none { break }
    turned = turned.turned(:clockwise)
  }

  turned
}

fn are_apart(a: Door, b: Door) -> Bool {
  // Doors that share no cell can't swing into each other, and no step meets wings of both.
  claim if result {
    every cell: Cell { not (a.covers(cell) and b.covers(cell)) }
  }

  max((a.post.x - b.post.x).abs(), (a.post.y - b.post.y).abs()) >= a.shape.reach + b.shape.reach
}

fn spare_count(stock: [Shape], doors: [Door], shape: Shape) -> Int {
  stock.count(kind => kind == shape) - doors.count(door => door.shape == shape)
}
