// A whole night, from the coach's arrival until everyone is in a room or it's clear they never will
// be. It's worked out at once, and the page replays it.
import ./beat { Beat, Move }
import ./door { Door, crosswise, stand_apart }
import ./grid { Heading }
import ./laws
import ./lobby { Lobby }
import ./scene { Guest, Scene }

// Guests who circle separately can take very long to line up again, so the search has to stop.
pub const max_beats = 1000

// `endless` has the earlier scene that the last one repeats. `undecided` says nothing either way.
pub type Ending = settled | endless(Size) | undecided

// Beat 1 leads from scenes[0] to scenes[1], and its moves are moves[0].
pub data Night { scenes: List<Scene>, moves: List<List<Move>>, ending: Ending }

pub fn Night.length(self) -> Size { @moves.size }

// The claims and the second model read the first scene for themselves, so that they check this too.
pub fn Night.installed_doors(self) -> read List<Door> { @scenes[0].doors }

pub fn Night.last_scene(self) -> read Scene {
  claim if @scenes.size == @moves.size + 1 { @scenes.last() == some(result) }

  @scenes[@length()]
}

pub fn run(lobby: Lobby, doors: [Door], limit: Size = max_beats) -> Night {
  spec seen = result.scenes
  spec last = result.moves.size
  claim seen.size == last + 1 and last <= limit
  claim seen[0] == scene.opening(lobby.rooms.size, doors)
  claim seen[0].doors == doors and every scene in seen { scene.guests.size == lobby.rooms.size }
  claim every guest in seen[0].guests { guest == :on_coach }
  claim records_each_beat(lobby, seen, result.moves)
  claim result.keeps_the_rules(lobby)
  claim is_single_file(lobby, seen, result.moves)
  claim every scene in seen { are_on_same_posts(scene.doors, doors) }

  // All night, nobody is in a wall or on top of somebody else, and nobody walks through a wing.
  claim if lobby.is_floor(lobby.mat()) {
    every scene in seen { beat.is_orderly(lobby, scene) }
  }

  claim if laws.are_well_placed(lobby, doors) { wings_hold(lobby, seen, result.moves) }

  // A loop is declared when the complete state repeats an earlier one, and only then.
  claim match result.ending {
    :endless(from) => from < last and seen[from] == seen[last]
    :settled => seen[last].is_settled()
    :undecided => last == limit and are_all_new(seen) and not seen[last].is_settled()
  }

  claim (result.ending == :settled) == every guest in seen[last].guests { guest is :in_room(_) }
  claim are_all_new(seen[..last])

  // The harm would be to give up on guests who'd have got to a room. But in every scene of a loop
  // somebody is still out, and the beat after it leads to another scene of that loop.
  claim if result.ending is :endless(from) {
    every at in from..last {
      not seen[at].is_settled()
        and beat.play(lobby, seen[at]).after == seen[if at + 1 < last { at + 1 } else { from }]
    }
  }

  var scenes: List<Scene> = [scene.opening(lobby.rooms.size, doors)]
  var moves = List<List<Move>>()

  // The forecast plays a night for each post that's pointed at, so repeats have to be quick to
  // find.
  var first_seen = Map<Scene, Size>()
  loop {
    invariant scenes.size == moves.size + 1

    // The prover could find this itself, but it's why each arrival comes when it's due.
    invariant is_in_line(scenes[moves.size], moves)
    invariant is_single_file(lobby, scenes, moves)

    invariant if laws.are_well_placed(lobby, doors) {
      laws.are_well_placed(lobby, scenes[moves.size].doors) and wings_hold(lobby, scenes, moves)
    }

    invariant every scene in scenes { are_on_same_posts(scene.doors, doors) }
    invariant every scene in scenes { bars_keep_two_facings(scene.doors, doors) }
    invariant every at in 0..moves.size { not scenes[at].is_settled() }
    invariant every at in 0..moves.size { first_seen.has(scenes[at]) }
    invariant every scene, at in first_seen { at < moves.size and scenes[at] == scene }

    now = scenes[moves.size]

    // This is why `first_seen` misses no repeat.
    prove every earlier in scenes {
      if are_alike(earlier, now) { earlier == now }
    } by {
      alike_is_equal(earlier, now, doors)
    }

    if now.is_settled() { return Night { scenes, moves, ending: :settled } }
    if first_seen.get(now) is some(from) { return Night { scenes, moves, ending: :endless(from) } }

    if moves.size >= limit { return Night { scenes, moves, ending: :undecided } }
    next = beat.play(lobby, now)
    proof arrivals_are_due(lobby, moves, now, next)
    prove beat.lead_to(lobby, now, next.moves, next.after)
    first_seen[now] = moves.size
    moves.push(next.moves)
    scenes.push(next.after)
  }
}

// How many guests are in the rooms that they booked, in the last scene.
pub fn Night.happy_count(self) -> Int {
  spec guests = @last_scene().guests
  claim result == range_list(0, guests.size)
    .count(who => guests.get(who) is some(:in_room(room)) and room == who)

  var count = 0
  for who, guest in @last_scene().guests {
    if guest == :in_room(who) { count += 1 }
  }

  count
}

pub fn Night.is_won(self) -> Bool {
  claim result == every who, guest in @last_scene().guests { guest == :in_room(who) }

  for who, guest in @last_scene().guests {
    if guest != :in_room(who) { return false }
  }

  true
}

// A guest who's still out when an undecided night is cut short may yet have got there.
pub fn Night.is_astray(self, who: Size) -> Bool {
  spec guest = @last_scene().guests[who]
  claim result == (guest != :in_room(who) and (guest is :in_room(_) or @ending is :endless(_)))

  match @last_scene().guests[who] {
    :in_room(room) => room != who
    else => @ending is :endless(_)
  }
}

// Everybody starts on the coach, every move is lawful, and each scene is where the moves before it
// have left the guests and the doors.
pub spec fn Night.keeps_the_rules(self, lobby: Lobby) -> Bool {
  @is_lawful(lobby)
    and (every guest in @scenes[0].guests { guest == :on_coach })
    and (every scene in @scenes {
      scene.guests.size == lobby.rooms.size and scene.doors.size == @scenes[0].doors.size
    })
    and every at, row in @moves { beat.lead_to(lobby, @scenes[at], row, @scenes[at + 1]) }
}

// The moves and the scene that are recorded for each beat are the ones that `beat.play` gives.
spec fn records_each_beat(lobby: Lobby, scenes: [Scene], moves: [List<Move>]) -> Bool {
  every at in 0..moves.size {
    beat.play(lobby, scenes[at]) == Beat { moves: moves[at], after: scenes[at + 1] }
  }
}

// Every guest has a move in every beat, and it's the one that the laws call for.
pub spec fn Night.is_lawful(self, lobby: Lobby) -> Bool {
  @scenes.size == @moves.size + 1 and every at, row in @moves {
    row.size == @scenes[at].guests.size
      and laws.are_lawful(lobby, @scenes[at], row, @scenes[at + 1].guests)
  }
}

// All night, each cell is in the circle of one door at most, and always the same one.
pub spec fn Night.has_doors_apart(self) -> Bool {
  first = @scenes.first() else return false
  stand_apart(first.doors)
    and every scene in @scenes { are_on_same_posts(scene.doors, first.doors) }
}

spec fn are_on_same_posts(doors: [Door], installed: [Door]) -> Bool {
  doors.size == installed.size and every index, door in doors {
    door.post == installed[index].post and door.shape == installed[index].shape
  }
}

spec fn bars_keep_two_facings(doors: [Door], installed: [Door]) -> Bool {
  doors.size == installed.size and every index, first in installed {
    if first.shape == :bar {
      doors[index].facing == first.facing or doors[index].facing == crosswise(first.facing)
    }
  }
}

pub spec fn wings_hold(lobby: Lobby, scenes: [Scene], moves: [List<Move>]) -> Bool {
  scenes.size == moves.size + 1 and every at, row in moves {
    laws.nobody_slips_by(lobby, scenes[at], row, scenes[at + 1].guests)
  }
}

spec fn is_single_file(lobby: Lobby, scenes: [Scene], moves: [List<Move>]) -> Bool {
  every at, row in moves {
    arrive_when_due(lobby, moves[..at], scenes[at].guests, row, scenes[at + 1].guests)
  }
}

// A guest leaves the coach for the mat in the first beat in which everybody ahead of them is in and
// off the mat, and nobody came in during the two beats before. Nobody gets back on.
spec fn arrive_when_due(
  lobby: Lobby,
  history: [List<Move>],
  before: [Guest],
  moves: [Move],
  after: [Guest],
) -> Bool {
  moves.size == before.size == after.size and every who, move in moves {
    is_due = before[who] == :on_coach
      and (every ahead in 0..who {
        before[ahead] != :on_coach and after[ahead].cell() != some(lobby.mat())
      })
      and not had_arrival(history, 1)
      and not had_arrival(history, 2)
    (move == :come_in) == is_due
      and if is_due {
        after[who] == :walking(lobby.mat(), :east)
      } else {
        (after[who] == :on_coach) == (before[who] == :on_coach)
      }
  }
}

spec fn had_arrival(history: [List<Move>], beats_ago: Int) -> Bool {
  1 <= beats_ago <= history.size and history[history.size - beats_ago].has(:come_in)
}

// Those who are still on the coach are the end of the line, and the countdown tells how long ago
// the last guest left it.
spec fn is_in_line(scene: Scene, history: [List<Move>]) -> Bool {
  (every who, guest in scene.guests {
    if guest != :on_coach {
      every ahead in 0..who { scene.guests[ahead] != :on_coach }
    }
  })
    and if had_arrival(history, 1) {
      scene.pause == 3
    } else if had_arrival(history, 2) {
      scene.pause == 2
    } else {
      scene.pause <= 1
    }
}

spec fn are_all_new(scenes: [Scene]) -> Bool {
  every later in 0..scenes.size {
    every earlier in 0..later { not are_alike(scenes[earlier], scenes[later]) }
  }
}

// Whether every guest and wing is in the same place, with the same countdown. This goes by what's
// in the lobby, however a scene happens to record it.
spec fn are_alike(a: Scene, b: Scene) -> Bool {
  a.guests == b.guests
    and a.pause == b.pause
    and a.doors.size == b.doors.size
    and every index, door in a.doors {
      every side: Heading { door.has_wing(side) == b.doors[index].has_wing(side) }
    }
}

proof fn alike_is_equal(a: Scene, b: Scene, installed: [Door]) {
  require are_on_same_posts(a.doors, installed) and are_on_same_posts(b.doors, installed)
  require bars_keep_two_facings(a.doors, installed) and bars_keep_two_facings(b.doors, installed)
  claim if are_alike(a, b) { a == b }

  // The same wings mean the same facing, since a bar keeps to two of its four.
  if are_alike(a, b) {
    prove every index, door in a.doors { door == b.doors[index] } by {
      same_wings_same_facing(door, b.doors[index], installed[index].facing)
    }
  }
}

proof fn same_wings_same_facing(a: Door, b: Door, first: Heading) {
  require a.shape == b.shape and every side: Heading { a.has_wing(side) == b.has_wing(side) }
  require if a.shape == :bar {
    (a.facing == first or a.facing == crosswise(first))
      and (b.facing == first or b.facing == crosswise(first))
  }

  claim a.facing == b.facing
}

proof fn arrivals_are_due(lobby: Lobby, history: [List<Move>], now: Scene, next: Beat) {
  require is_in_line(now, history)
  require beat.play(lobby, now) returns _ and beat.play(lobby, now) == next
  claim arrive_when_due(lobby, history, now.guests, next.moves, next.after.guests)
}
