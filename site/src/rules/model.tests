// Plays generated plans a second way, sharing only the lobby's layout with the rules, and compares
// them. Everything here is a point that's measured in half cells, so cells' centers are odd and
// posts are even, and a door is just the points along its wings.
import ./beat { Move }
import ./blame { Blocker, Detour, Effect, Instant }
import ./door { Door, Post, Shape }
import ./fates
import ./floors
import ./following
import ./grid { Cell, Heading }
import ./helpers { workshop_plan }
import ./lap { Lap }
import ./lobby { Lobby }
import ./lobby_codes
import ./names
import ./night { Ending, Night }
import ./plan { Plan }
import ./scene { Guest }
import ./story { Entry }
import ./thin_wings
import ./workshop

type FloorIndex = Int where 0 <= it < 12
type Column = Int where 1 <= it <= 10
type Row = Int where 1 <= it <= 8
type Point = (Int, Int)

data Walker { at: Point, step: Point, room: Size? = none }

// `former_spokes` are where the spokes were before the last turn.
data Turnstile {
  post: Point,
  spokes: List<Point>,
  former_spokes: List<Point> = [],
  last_turn: Instant? = none,
}

fn plus(a: Point, b: Point) -> Point { (a.0 + b.0, a.1 + b.1) }
fn rotated(point: Point, sign: Int) -> Point { (-sign * point.1, sign * point.0) }
fn cell_of(point: Point) -> Cell { Cell { x: point.0.floor_div(2), y: point.1.floor_div(2) } }

fn turnstile(door: Door) -> Turnstile {
  var spokes: List<Point> = match door.shape {
    :gate => [(0, -1), (0, -3)]
    :elbow => [(0, -1), (1, 0)]
    :bar => [(0, -1), (0, 1)]
    :tee => [(0, -1), (1, 0), (-1, 0)]
  }

  for _ in 0..Int(door.facing) { spokes = spokes.map(spoke => rotated(spoke, 1)) }
  Turnstile { post: (2 * door.post.x, 2 * door.post.y), spokes }
}

fn is_open(hall: Lobby, point: Point) -> Bool {
  2 < point.0 < 2 * hall.width + 2
    and 2 < point.1 < 2 * hall.height + 2
    and not hall.palms.has(cell_of(point))
}

fn is_taken(walkers: [Walker], point: Point) -> Bool {
  walkers.any(walker => walker.room is none and walker.at == point)
}

// The point that a walker's next step crosses, measured from the door's post.
fn Turnstile.crossing(self, walker: Walker) -> Point {
  (walker.at.0 + walker.step.0 - @post.0, walker.at.1 + walker.step.1 - @post.1)
}

fn Turnstile.sign(self, pusher: Walker) -> Int {
  spoke = @crossing(pusher)
  if spoke.0 * pusher.step.1 - spoke.1 * pusher.step.0 > 0 { 1 } else { -1 }
}

fn Turnstile.swept(self, spokes: [Point], pusher: Walker) -> List<Point> {
  spokes.flat_map(start => {
    spokes
      .filter(end => end.0 * start.0 + end.1 * start.1 > 0)
      .map(end => plus(@post, plus(start, rotated(end, @sign(pusher)))))
  })
}

// Turns the door if it can, for a guest whose step crosses one of its spokes.
fn Turnstile.push(edit self, hall: Lobby, pusher: Walker, all: [Walker]) -> Bool {
  for point in @swept(@spokes, pusher) {
    if not is_open(hall, point) or (point != pusher.at and is_taken(all, point)) { return false }
  }

  sign = @sign(pusher)
  @former_spokes = @spokes
  @spokes = @spokes.map(spoke => rotated(spoke, sign))
  true
}

// Who's in the way of this push. Of several in the sweep, it's the first in reading order.
fn Turnstile.blocker(self, hall: Lobby, pusher: Walker, all: [Walker], holder: Size?) -> Blocker? {
  swept = @swept(@spokes, pusher)
  if swept.any(point => not is_open(hall, point)) { return none }
  if holder is some(guest) { return Blocker { guest, how: :had_hold } }
  taken = swept.filter(point => point != pusher.at and is_taken(all, point))
  first = try taken.min_by(point => (point.1, point.0))
  Blocker {
    guest: try all.find_where(walker => walker.room is none and walker.at == first),
    how: :in_sweep,
  }
}

fn Turnstile.used_to_jam(self, hall: Lobby, walker: Walker) -> Bool {
  @former_spokes.has(@crossing(walker))
    and @swept(@former_spokes, walker).any(point => not is_open(hall, point))
}

// A guest's detours so far, and the one that would be blamed if the night ended now.
data DetourLog { detours: List<Detour> = [], blamed: Detour? = none, has_culprit: Bool = false }

fn DetourLog.add(edit self, who: Size, detour: Detour) {
  @detours.push(detour)
  is_by_another = detour.blocker is not none or (detour.last_turn?.guest else who) != who
  if is_by_another or not @has_culprit { @blamed = detour }
  if is_by_another { @has_culprit = true }
}

// `door` and `bumped` are what a walker met in this move, if anything.
data Stride { from: Walker, to: Walker, door: Size?, bumped: Size? }

// A guest's moves so far, and each door as it was before their first move from inside its circle.
data Trail { strides: List<Stride> = [], found: Map<Size, Turnstile> = Map() }

// Whether the corner of this square that's nearest to the post is short of the wings' tips.
fn Turnstile.encircles(self, square: Point) -> Bool {
  radius = 1 + (@spokes.map(spoke => (spoke.0 + spoke.1).abs()).max() else panic("it has a wing"))
  (across, down) = ((square.0 - @post.0).abs() - 1, (square.1 - @post.1).abs() - 1)
  across * across + down * down < radius * radius
}

data Model {
  hall: Lobby,
  doors: List<Turnstile>,
  detour_logs: List<DetourLog>,
  trails: List<Trail>,
  walkers: List<Walker> = [],
  last_arrival: Int = -9,
  first_seen: Map<Snapshot, Size> = Map(),
}

// The beats since the last arrival stop mattering at three.
data Snapshot { walkers: List<Walker>, spokes: List<List<Point>>, since_arrival: Int }

// How the night has ended by this beat, if it has.
fn Model.ending(edit self, beat: Size) -> Ending? {
  if @walkers.count(walker => walker.room is not none) == @hall.rooms.size { return :settled }
  now = Snapshot {
    walkers: @walkers,
    spokes: @doors.map(door => door.spokes.sorted()),
    since_arrival: min(beat - @last_arrival, 3),
  }

  if @first_seen.get(now) is some(earlier) { return :endless(earlier) }
  @first_seen[now] = beat
  if beat == 1000 { :undecided } else { none }
}

fn Model.play(edit self, beat: Size) {
  var holders = Map<Size, Size>()
  for who in 0..@walkers.size {
    if @walkers[who].room is none { @move(Instant { beat, guest: who }, edit holders) }
  }

  mat = (3, 2 * @hall.entrance_row + 1)
  if @walkers.size < @hall.rooms.size
      and beat >= @last_arrival + 3
      and not is_taken(@walkers, mat) {
    @walkers.push(Walker { at: mat, step: (1, 0) })
    @last_arrival = beat
  }
}

// `holders` has the first guest to push each door in this beat.
fn Model.move(edit self, now: Instant, edit holders: Map<Size, Size>) {
  walker = copy @walkers[now.guest]
  ahead = plus(walker.at, plus(walker.step, walker.step))
  freed = @doors.find_where(door => door.used_to_jam(@hall, walker))
  turns = @doors.map(door => door.last_turn)
  var can_go = is_open(@hall, ahead) and not is_taken(@walkers, ahead)
  var met: Size? = none, blocker: Blocker? = none
  for index, edit door in @doors {
    if door.encircles(walker.at) and not @trails[now.guest].found.has(index) {
      @trails[now.guest].found[index] = door
    }

    if not is_open(@hall, ahead) or not door.spokes.has(door.crossing(walker)) { continue }
    blocker = door.blocker(@hall, walker, @walkers, holders.get(index))
    can_go = not holders.has(index) and door.push(@hall, walker, @walkers)
    if not holders.has(index) { holders[index] = now.guest }
    met = index
    if can_go { door.last_turn = now }
  }

  (cause, effect) = if can_go { (freed, Effect.lets_by) } else { (met, Effect.turns_aside) }
  if cause is some(door) {
    detour = Detour {
      beat: now.beat,
      cell: cell_of(walker.at),
      door,
      effect,
      last_turn: turns[door],
      blocker,
    }

    @detour_logs[now.guest].add(now.guest, detour)
  }

  @walkers[now.guest] = Walker {
    at: if can_go { ahead } else { walker.at },
    step: if can_go { walker.step } else { rotated(walker.step, 1) },
    room: @hall.rooms.find(cell_of(ahead)),
  }

  bumped = @walkers.find_where(other => other.room is none and other.at == ahead)
  @trails[now.guest].strides.push(Stride {
    from: walker,
    to: @walkers[now.guest],
    door: met,
    bumped,
  })
}

// The guest's sentence and the square to mark, going by where each move left each walker.
fn Model.parting(self, doors: [Door], who: Size) -> (Text, Cell?) {
  name = names.guest(who)
  if who == 0 { return ("Ada leads the way.", none) }
  if who >= @walkers.size { return ("{name} never gets in.", none) }

  own = @trails[who].strides
  matches = List.filled_by(who, earlier => {
    var count = 0
    while count < own.size and own[count].to == @trails[earlier].strides[count].to { count += 1 }
    (count, earlier)
  })

  (count, earlier) = matches.max() else panic("somebody came first")
  leader = names.guest(earlier)
  if count == own.size {
    if @walkers[who].room is not none { return ("{name} follows {leader} all the way.", none) }
    return ("{name} is still following {leader} when the night ends.", none)
  }

  is_turned = own[count].to.step != own[count].from.step
  stopped = if is_turned { own[count] } else { @trails[earlier].strides[count] }
  rest = match (stopped.door, stopped.bumped) {
    (some(door), _) if is_turned => " until {names.door_name(doors, door)} turns {name} aside"
    (some(door), _) =>
      ", but goes on where {names.door_name(doors, door)} had turned {leader} aside"
    (none, some(other)) if is_turned => " until {name} bumps into {names.guest(other)}"
    (none, some(other)) => ", but goes on where {leader} had bumped into {names.guest(other)}"
    (none, none) => panic("something stopped one of them")
  }

  ("{name} follows {leader}{rest}.", cell_of(stopped.from.at))
}

fn Model.expect_forecast_agrees(self, played: Night, who: Size) {
  doors = played.scenes[0].doors
  expect (story.sentence(played, who), following.course(played, who).parting_square())
    == @parting(doors, who)

  var moved = List<(Point, List<Point>, Size?)>()
  for index, installed in doors {
    found = @trails[who].found.get(index) else continue
    if found.spokes.sorted() == turnstile(installed).spokes.sorted() { continue }
    moved.push((found.post, found.spokes.sorted(), found.last_turn?.guest))
  }

  expect moved == thin_wings.found_by(played, who).map(thin => {
    (turnstile(thin.door).post, turnstile(thin.door).spokes.sorted(), some(thin.turned_by))
  })

  expect story.destination(fates.fate(played, who), who) == match @walkers.get(who)?.room {
    some(room) => if room == who { "Right room" } else { "{names.guest(room)}'s room" }
    none => if played.ending == :undecided { "Undecided" } else { "Endless loop" }
  }
}

fn Model.guests(self) -> List<Guest> {
  List.filled_by(@hall.rooms.size, who => {
    walker = @walkers.get(who) else return Guest.on_coach
    if walker.room is some(room) { return Guest.in_room(room) }
    heading =
      Heading.all.first_where(way => (way.dx, way.dy) == walker.step) else panic("it's a unit")
    Guest.walking(cell_of(walker.at), heading)
  })
}

// The shortest lap that the guest keeps to for the rest of their trail, from as early as they do.
// The trail runs up to `now`, and has to take in two of the lobby's loops.
fn Model.first_lap(self, who: Size, now: Size, loop_length: Size) -> Lap? {
  if (try @walkers.get(who)).room is not none { return none }

  strides = @trails[who].strides
  for length in 1..=loop_length {
    var first = strides.size - length
    while first > 0 and strides[first - 1].from == strides[first - 1 + length].from { first -= 1 }
    start = now - strides.size + first
    if start <= now - 2 * loop_length { return Lap { start, end: start + length } }
  }

  panic("a guest who's out in a loop repeats with it")
}

// The blame and the story both name whoever was in the way, and otherwise neither names anybody.
fn expect_words_agree(blamed: Str, line: Str, in_the_way: Blocker?) {
  blocker = in_the_way else {
    expect blamed.contains(" aside. ")
    expect line.starts_with("A palm jams") or line.starts_with("The wall jams")
    return
  }

  name = names.guest(blocker.guest)
  (reason, opening) = match blocker.how {
    :had_hold => ("had hold of it", "arrived earlier and has hold of")
    :in_sweep => ("was in its sweep", "is in the sweep of")
  }

  expect blamed.contains(" aside, because {name} {reason}. ")
  expect line.starts_with("{name} {opening}")
}

// A guest's story tells of their first lap just once, as the last thing in the beat that ends it.
fn expect_lap_is_told(own: [Entry], first_lap: Lap?) {
  circles = own.filter(entry => entry.text.contains("full circle"))
  expect circles.size == if first_lap is none { 0 } else { 1 }
  first = first_lap else return
  expect (circles[0].start, circles[0].beat) == (first.start, first.end)
  expect circles[0].text.contains(" every {first.end - first.start} beats ")
  expect own.last_where(entry => entry.beat == first.end) == some(circles[0])
}

fn expect_model_agrees(hall: Lobby, doors: [Door]) {
  played = night.run(hall, doors)
  detour_logs = List.filled(hall.rooms.size, DetourLog {})
  trails = List.filled(hall.rooms.size, Trail {})
  var model = Model { hall, doors: doors.map(turnstile), detour_logs, trails }
  for beat in 1..=played.length() {
    expect model.ending(beat - 1) is none
    model.play(beat)
    expect model.guests() == played.scenes[beat].guests
    for index, door in model.doors {
      expect door.spokes.sorted() == turnstile(played.scenes[beat].doors[index]).spokes.sorted()
      expect door.last_turn?.guest == blame.last_to_turn(played, index, beat)
    }
  }

  expect model.ending(played.length()) == some(played.ending)
  told = story.entries(hall, played)
  for who, log in model.detour_logs {
    model.expect_forecast_agrees(played, who)
    expect blame.detours(hall, played, who) == log.detours
    expect blame.misleading(hall, played, who) == log.blamed
    if log.blamed is some(detour) and detour.effect == :turns_aside {
      line = told.first_where(entry => entry.beat == detour.beat and entry.guest == who)
      expect_words_agree(story.explain(played, who, detour), line?.text else "", detour.blocker)
    }
  }

  // A loop that's declared really does go round again.
  if played.ending is :endless(from) {
    for beat in from + 1..=played.length() {
      model.play(beat - from + played.length())
      expect model.guests() == played.scenes[beat].guests
    }
  }

  for who in 0..hall.rooms.size {
    first = match played.ending {
      :endless(from) => model.first_lap(who, 2 * played.length() - from, played.length() - from)
      else => none
    }

    expect lap.first_lap(played, who) == first
    expect_lap_is_told(told.filter(entry => entry.guest == who), first)
  }
}

// The generated doors go in beside some of the solution's, which makes sure that guests meet doors.
test "nights and their blame match the model" (
  index: FloorIndex,
  kept: u8,
  extra: List<(Column, Row, Shape, Heading)>,
) {
  floor = floors.all[index]
  wanted = floor.solution[..Int(kept) % floor.solution.size]
    + extra.map(((x, y, shape, facing)) => Door { post: Post { x, y }, shape, facing })
  doors = Plan(floor.lobby, wanted.map(door => door.shape), doors: wanted).doors
  expect_model_agrees(floor.lobby, doors)
}

test "the night of each floor's whole solution matches the model" {
  floor = floors.all[each(0..floors.all.size)]
  expect_model_agrees(floor.lobby, floor.solution)
}

test "the workshop's nights match the model" (seed: u64) {
  plan = workshop_plan(seed)
  expect_model_agrees(plan.lobby, plan.doors)
}

// Without this, the comparison could go on passing on nights in which little happens.
test "the workshop's nights reach every rule" {
  set_time_limit(120s)
  var moves = List<Move>(), endings = List<Ending>(), blamed = List<Detour>()
  var sentences = List<Text>()
  var has_short_lap = false, has_early_lap = false
  for seed in 0..300 {
    plan = workshop_plan(u64(seed))
    expect_model_agrees(plan.lobby, plan.doors)
    played = night.run(plan.lobby, plan.doors)
    moves.extend(played.moves.flat_map(row => row))
    endings.push(played.ending)
    for who in 0..plan.lobby.rooms.size {
      if blame.misleading(plan.lobby, played, who) is some(detour) { blamed.push(detour) }
      sentences.push(story.sentence(played, who))
      if played.ending is :endless(from) and lap.first_lap(played, who) is some(first) {
        if first.length() < played.length() - from { has_short_lap = true }
        if first.start < from { has_early_lap = true }
      }
    }
  }

  expect moves.any(move => move is :bump(:guest(_)))
  expect moves.any(move => move is :push(push) and push.outcome is :jammed(_, :guest(_)))
  expect moves.any(move => move is :push(push) and push.outcome is :lost_to(_))
  expect endings.has(:settled) and endings.has(:undecided)
  expect endings.any(ending => ending is :endless(_))
  expect has_short_lap and has_early_lap
  expect blamed.any(detour => detour.effect == :lets_by)
  expect blamed.any(detour => detour.last_turn is none)
  expect blamed.any(detour => detour.blocker?.how == some(:had_hold))
  expect blamed.any(detour => detour.blocker?.how == some(:in_sweep))
  for words in [
    " turns ", " bumps into ", " had turned ", " had bumped into ", " all the way",
    " still following ", " never gets in",
  ] {
    expect sentences.any(sentence => sentence.contains(words))
  }
}

test "a guest who's shut in on the mat keeps the rest on the coach, which is a loop" {
  hall = workshop.read_lobby(lobby_codes.shut_in) else panic("the code is sound")
  expect_model_agrees(hall, [])

  // Ada faces east again every four beats, but the countdown runs out only at beat 4.
  played = night.run(hall, [])
  expect played.ending == :endless(4) and played.length() == 8
  expect played.last_scene().guests == [:walking(hall.mat(), :north), :on_coach]
}

test "a guest who's turned round on the mat holds up the next only until it's free" {
  // Ada turns south, west and north, and leaves at beat 5, when Ben comes in and does the same.
  hall = workshop.read_lobby("b0d8k4c4b5") else panic("the code is sound")
  expect_model_agrees(hall, [])
  played = night.run(hall, [])
  expect [0, 1, 2].map(who => played.moves.find_where(row => row[who] == :come_in))
    == [some(0), some(4), some(8)]
}
