// Plays generated plans a second way, sharing only the lobby with the rules, and compares them.
// Everything here is a point that's measured in half cells, so cells' centers are odd and posts are
// even, and a door is just the points along its wings.
import ./blame
import ./door { Door, Post }
import ./floors
import ./grid { Cell, Heading }
import ./lobby { Lobby }
import ./night
import ./plan { Plan }
import ./scene { Guest }

type FloorIndex = Int where 0 <= it < 12
type Column = Int where 1 <= it <= 10
type Row = Int where 1 <= it <= 8
type Point = (Int, Int)

data Walker { at: Point, step: Point, room: Size? = none }
data Turnstile { post: Point, spokes: List<Point>, last_turn: blame.Instant? = none }

fn plus(a: Point, b: Point) -> Point { (a.0 + b.0, a.1 + b.1) }
fn rotated(point: Point, sign: Int) -> Point { (-sign * point.1, sign * point.0) }
fn cell_of(point: Point) -> Cell { Cell { x: point.0.floor_div(2), y: point.1.floor_div(2) } }

fn turnstile(door: Door) -> Turnstile {
  var spokes: List<Point> = match door.shape {
    :gate => [(0, -1), (0, -3)]
    :elbow => [(0, -1), (1, 0)]
    :bar => [(0, -1), (0, 1)]
    :tee => [(0, -1), (1, 0), (-1, 0)]
  }

  for _ in 0..Int(door.facing) { spokes = spokes.map(spoke => rotated(spoke, 1)) }
  Turnstile { post: (2 * door.post.x, 2 * door.post.y), spokes }
}

fn is_open(hall: Lobby, point: Point) -> Bool { hall.tile(cell_of(point)) == :floor }

fn is_taken(walkers: [Walker], point: Point) -> Bool {
  walkers.any(walker => walker.room is none and walker.at == point)
}

// Turns the door if it can, for a guest whose step crosses this spoke.
fn push(hall: Lobby, edit door: Turnstile, spoke: Point, pusher: Walker, all: [Walker]) -> Bool {
  sign = if spoke.0 * pusher.step.1 - spoke.1 * pusher.step.0 > 0 { 1 } else { -1 }
  for start in door.spokes {
    for end in door.spokes.filter(other => other.0 * start.0 + other.1 * start.1 > 0) {
      swept = plus(door.post, plus(start, rotated(end, sign)))
      if not is_open(hall, swept) or (swept != pusher.at and is_taken(all, swept)) { return false }
    }
  }

  door.spokes = door.spokes.map(each_spoke => rotated(each_spoke, sign))
  true
}

data Model {
  hall: Lobby,
  doors: List<Turnstile>,
  walkers: List<Walker> = [],
  last_arrival: Int = -9,
  refusals: List<(blame.Instant, Size, blame.Instant?)> = [],
}

fn Model.play(edit self, beat: Size) {
  var pushed = Set<Size>()
  for who in 0..@walkers.size {
    if @walkers[who].room is none { @move(blame.Instant { beat, guest: who }, edit pushed) }
  }

  mat = (3, 2 * @hall.entrance_row + 1)
  if @walkers.size < @hall.rooms.size
      and beat >= @last_arrival + 3
      and not is_taken(@walkers, mat) {
    @walkers.push(Walker { at: mat, step: (1, 0) })
    @last_arrival = beat
  }
}

fn Model.move(edit self, now: blame.Instant, edit pushed: Set<Size>) {
  walker = copy @walkers[now.guest]
  middle = plus(walker.at, walker.step)
  ahead = plus(middle, walker.step)
  var can_go = is_open(@hall, ahead) and not is_taken(@walkers, ahead)
  for index, edit door in @doors {
    spoke = (middle.0 - door.post.0, middle.1 - door.post.1)
    if not is_open(@hall, ahead) or not door.spokes.has(spoke) { continue }
    can_go = not pushed.has(index) and push(@hall, edit door, spoke, walker, @walkers)
    pushed.add(index)
    if can_go { door.last_turn = now } else { @refusals.push((now, index, door.last_turn)) }
  }

  @walkers[now.guest] = Walker {
    at: if can_go { ahead } else { walker.at },
    step: if can_go { walker.step } else { rotated(walker.step, 1) },
    room: @hall.rooms.find(cell_of(ahead)),
  }
}

fn Model.guests(self) -> List<Guest> {
  List.filled_by(@hall.rooms.size, who => {
    walker = @walkers.get(who) else return Guest.on_coach
    if walker.room is some(room) { return Guest.in_room(room) }
    heading =
      Heading.all.first_where(way => (way.dx, way.dy) == walker.step) else panic("it's a unit")
    Guest.walking(cell_of(walker.at), heading)
  })
}

// The generated doors go in beside some of the solution's, which makes sure that guests meet doors.
test "nights and their blame match the model" (
  index: FloorIndex,
  kept: u8,
  extra: List<(Column, Row, door.Shape, Heading)>,
) {
  floor = floors.all[index]
  wanted = floor.solution[..Int(kept) % floor.solution.size]
    + extra.map(((x, y, shape, facing)) => Door { post: Post { x, y }, shape, facing })
  doors = Plan(floor.lobby, wanted.map(door => door.shape), doors: wanted).doors
  played = night.run(floor.lobby, doors)

  var model = Model { hall: floor.lobby, doors: doors.map(turnstile) }
  for beat in 1..=played.length() {
    model.play(beat)
    expect model.guests() == played.scenes[beat].guests
    expect model.doors.map(door => door.spokes.sorted())
      == played.scenes[beat].doors.map(door => turnstile(door).spokes.sorted())
  }

  for who in 0..floor.lobby.rooms.size {
    expect blame.detours(floor.lobby, played, who)
        .filter(detour => detour.effect == :turns_aside)
        .map(
          detour => (blame.Instant { beat: detour.beat, guest: who }, detour.door, detour.last_turn)
        )
      == model.refusals.filter(refusal => refusal.0.guest == who)
  }

  // A loop that's declared really does go round again.
  if played.ending is :endless(from) {
    for beat in from + 1..=played.length() {
      model.play(beat - from + played.length())
      expect model.guests() == played.scenes[beat].guests
    }
  }
}
