// One beat of the hotel's clock, in which each guest makes one move, in the order of their arrival.
import ./door { Door }
import ./grid { Cell, Heading, Spin }
import ./laws { Situation }
import ./lobby { Lobby }
import ./scene { Guest, Scene }

// The beats between one guest coming in and the next.
pub const arrival_gap = 3

pub type Obstacle = wall | guest(Size)

// A door jams on something in one cell of its sweep, or is lost to an earlier guest who's pushing
// it. A guest is given as the reason only if there's no wall or palm in the sweep.
pub type Outcome = turned | jammed(Cell, Obstacle) | lost_to(Size)

pub data Push { door: Size, spin: Spin, outcome: Outcome }

pub type Move = stay | come_in | walk | check_in(Size) | bump(Obstacle) | push(Push)

// There's a move for each guest.
pub data Beat { moves: List<Move>, after: Scene }

pub fn Move.pushes(self, door: Size) -> Bool {
  // A push counts even if the door doesn't turn.
  claim every push: Push {
    if self == :push(push) { result == (push.door == door) }
  }

  claim if result { self is :push(_) }

  self is :push(push) and push.door == door
}

// The way that this move turns the door, if it does.
pub fn Move.turn_of(self, door: Size) -> Spin? {
  if self is :push(push) and push.door == door and push.outcome == :turned { return push.spin }
  none
}

pub fn Move.jammed_on(self) -> Cell? {
  if self is :push(push) and push.outcome is :jammed(cell, _) { return cell }
  none
}

pub fn Move.is_blocked(self) -> Bool {
  self is :bump(_) or (self is :push(push) and push.outcome != :turned)
}

pub fn play(lobby: Lobby, before: Scene) -> Beat {
  claim result.moves.size == before.guests.size == result.after.guests.size
  claim result.after.doors.size == before.doors.size

  // Every move is the one that the rules call for, given what that guest finds.
  claim laws.are_lawful(lobby, before, result.moves, result.after.guests)

  // The countdown starts again at three whenever somebody comes in.
  claim result.after.pause == if result.moves.has(:come_in) { 3 } else { max(before.pause - 1, 0) }

  // Each guest goes one cell straight on, or else is blocked and turns right on the spot.
  claim every who, move in result.moves {
    moves_guest(lobby, before.guests[who], move, result.after.guests[who])
  }

  // A door ends the beat exactly one quarter round if somebody turned it, and otherwise as it was.
  claim every index, door in before.doors {
    every move in result.moves {
      if move.turn_of(index) is some(spin) { result.after.doors[index] == door.turned(spin) }
    }
  }

  claim every index, door in before.doors {
    if every move in result.moves { move.turn_of(index) is none } {
      result.after.doors[index] == door
    }
  }

  // A door turns only if its whole sweep is floor, with no other guest on it.
  claim every who, move in result.moves { had_room(lobby, before, result.after.guests, who, move) }

  // Only the earliest arrival who pushes a door can turn it.
  claim every who, move in result.moves {
    if move is :push(push) and push.outcome == :turned {
      every rival in 0..who { not result.moves[rival].pushes(push.door) }
    }
  }

  // The harm: nobody ever ends up in a wall, or on top of somebody else.
  claim if is_orderly(lobby, before) { is_orderly(lobby, result.after) }

  // Nor does anybody walk through a wing.
  claim if laws.are_well_placed(lobby, before.doors) {
    laws.nobody_slips_by(lobby, before, result.moves, result.after.guests)
  }

  claim if laws.are_well_placed(lobby, before.doors) {
    laws.are_well_placed(lobby, result.after.doors)
  }

  var after = Scene { ..before, pause: max(before.pause - 1, 0) }
  var moves = List<Move>()
  for who in 0..before.guests.size {
    invariant moves.size == who and after.guests.size == before.guests.size
    invariant laws.are_lawful(lobby, before, moves, after.guests)
    invariant laws.situation(lobby, before, moves, after.guests, who).matches(after)
    invariant after.pause == if moves.has(:come_in) { 3 } else { max(before.pause - 1, 0) }
    invariant every done, made in moves {
      moves_guest(lobby, before.guests[done], made, after.guests[done])
    }

    // A door that turns hasn't been pushed yet in this beat, so it's still as the beat found it.
    spec midway = after
    move = take_turn(lobby, edit after, who, moves)
    prove if move is :push(push) and push.outcome == :turned {
      push.door < before.doors.size and midway.doors[push.door] == before.doors[push.door]
    }

    prove had_room(lobby, before, midway.guests, who, move)

    moves.push(move)
  }

  Beat { moves, after }
}

// `earlier` has this beat's moves by the guests who arrived before this one.
fn take_turn(lobby: Lobby, edit scene: Scene, who: Size, earlier: [Move]) -> Move {
  require who < scene.guests.size
  claim scene.guests.size == (old scene).guests.size and scene.doors.size == (old scene).doors.size
  claim moves_guest(lobby, (old scene).guests[who], result, scene.guests[who])
  claim every other, guest in (old scene).guests { other == who or scene.guests[other] == guest }
  claim every index, door in (old scene).doors {
    scene.doors[index] == if result.turn_of(index) is some(spin) { door.turned(spin) } else { door }
  }

  claim if (old scene).guests[who] is :walking(cell, heading) {
    result == choose(lobby, old scene, cell, heading, earlier)
  }

  claim scene.pause == if result == :come_in { arrival_gap } else { (old scene).pause }
  claim if (old scene).guests[who] == :on_coach {
    (result == :come_in)
      == ((who == 0 or (old scene).guests[who - 1] != :on_coach)
        and (old scene).pause <= 0
        and (old scene).is_vacant(lobby.mat()))
  }

  // A door turns only if its sweep is clear at that moment, and nobody has pushed it this beat.
  claim if result is :push(push) and push.outcome == :turned {
    (old scene).guests[who] is :walking(cell, _)
      and is_sweep_clear(lobby, old scene, (old scene).doors[push.door], push.spin, cell)
      and every move in earlier { not move.pushes(push.door) }
  }

  claim if is_orderly(lobby, old scene) { is_orderly(lobby, scene) }

  match copy scene.guests[who] {
    :in_room(_) => :stay
    :on_coach => try_entering(lobby, edit scene, who)
    :walking(cell, heading) => {
      move = choose(lobby, scene, cell, heading, earlier)
      scene.guests[who] = walker_after(cell, heading, move)
      if move is :push(push) and push.outcome == :turned {
        scene.doors[push.door] = scene.doors[push.door].turned(push.spin)
      }

      move
    }
  }
}

fn try_entering(lobby: Lobby, edit scene: Scene, who: Size) -> Move {
  is_next = who == 0 or scene.guests[who - 1] != :on_coach
  if not is_next or scene.pause > 0 or scene.guest_at(lobby.mat()) is not none { return :stay }

  scene.guests[who] = :walking(lobby.mat(), :east)
  scene.pause = arrival_gap
  :come_in
}

fn choose(lobby: Lobby, scene: Scene, from: Cell, heading: Heading, earlier: [Move]) -> Move {
  spec to = from.next(heading)
  spec meets_wing = any door in scene.doors { door.lies_across(from, heading) }

  claim every found: Situation {
    if found.lobby == lobby and found.moves == earlier and found.matches(scene) {
      found.calls_for(from, heading, result)
    }
  }

  // A guest walks on whenever nothing is in the way, and never through a wing.
  claim (result == :walk) == (lobby.is_floor(to) and scene.is_vacant(to) and not meets_wing)
  claim (result is :push(_)) == (lobby.is_floor(to) and meets_wing)
  claim every room: Size {
    (result == :check_in(room)) == (lobby.tile(to) == :room(room))
  }

  claim result != :stay and result != :come_in

  // A push turns the door exactly when it's the first this beat, and the sweep is clear.
  claim if result is :push(push) {
    push.door < scene.doors.size
      and scene.doors[push.door].spin_from(from, heading) == some(push.spin)
      and (push.outcome == :turned)
        == (is_sweep_clear(lobby, scene, scene.doors[push.door], push.spin, from)
          and every move in earlier { not move.pushes(push.door) })
  }

  ahead = from.next(heading)
  if lobby.tile(ahead) is :room(room) { return :check_in(room) }
  if not lobby.is_floor(ahead) { return :bump(:wall) }

  for index, door in scene.doors {
    spin = door.spin_from(from, heading) else continue
    rival = earlier.find_where(move => move.pushes(index))
    outcome = try_push(lobby, scene, door, spin, from, rival)
    return :push(Push { door: index, spin, outcome })
  }

  if scene.guest_at(ahead) is some(other) { :bump(:guest(other)) } else { :walk }
}

// `rival` is the earlier arrival who has hold of the door, if any. The pusher's own cell doesn't
// count, since they leave it as the door turns.
fn try_push(
  lobby: Lobby,
  scene: Scene,
  door: Door,
  spin: Spin,
  pusher: Cell,
  rival: Size?,
) -> Outcome {
  claim (result == :turned) == (rival is none and is_sweep_clear(lobby, scene, door, spin, pusher))
  claim (result is :jammed(_, :wall))
    == any cell: Cell { door.passes_over(cell, spin) and not lobby.is_floor(cell) }

  claim match result {
    :turned => true
    :jammed(cell, :wall) => door.passes_over(cell, spin) and not lobby.is_floor(cell)
    :jammed(cell, :guest(other)) => rival is none
      and door.passes_over(cell, spin)
      and cell != pusher
      and other < scene.guests.size
      and scene.guests[other].cell() == some(cell)
    :lost_to(other) => rival == some(other)
  }

  sweep = door.sweep(spin)
  if sweep.first_where(cell => not lobby.is_floor(cell)) is some(cell) {
    return :jammed(cell, :wall)
  }

  if rival is some(other) { return :lost_to(other) }
  for done, cell in sweep {
    invariant every seen in sweep[..done] { seen == pusher or scene.is_vacant(seen) }

    if cell != pusher and scene.guest_at(cell) is some(other) {
      return :jammed(cell, :guest(other))
    }
  }

  :turned
}

fn walker_after(from: Cell, heading: Heading, move: Move) -> Guest {
  if move is :check_in(room) { return :in_room(room) }
  if move.is_blocked() {
    :walking(from, heading.right())
  } else {
    :walking(from.next(heading), heading)
  }
}

// Whether these moves leave every guest and door as they are `after`.
pub spec fn lead_to(lobby: Lobby, before: Scene, moves: [Move], after: Scene) -> Bool {
  opaque
  moves.size == before.guests.size == after.guests.size
    and before.doors.size == after.doors.size
    and (every who, move in moves {
      moves_guest(lobby, before.guests[who], move, after.guests[who])
    })
    and every index, door in before.doors {
      (every move in moves {
        if move.turn_of(index) is some(spin) { after.doors[index] == door.turned(spin) }
      }) and if every move in moves { move.turn_of(index) is none } { after.doors[index] == door }
    }
}

// Whether this move takes one guest from where they were `before` to where they are `after`.
spec fn moves_guest(lobby: Lobby, before: Guest, move: Move, after: Guest) -> Bool {
  match before {
    :on_coach => if move == :come_in {
      after == :walking(lobby.mat(), :east)
    } else {
      move == :stay and after == before
    }
    :in_room(_) => move == :stay and after == before
    :walking(cell, heading) => match move {
      :stay | :come_in => false
      :check_in(room) => after == :in_room(room)
      :walk | :push(Push { outcome: :turned, .. }) => after == :walking(cell.next(heading), heading)
      :bump(_) | :push(_) => after == :walking(cell, heading.right())
    }
  }
}

spec fn is_sweep_clear(lobby: Lobby, scene: Scene, door: Door, spin: Spin, pusher: Cell) -> Bool {
  every cell: Cell {
    if door.passes_over(cell, spin) {
      lobby.is_floor(cell) and (cell == pusher or scene.is_vacant(cell))
    }
  }
}

// When a guest pushes, those who arrived earlier have made their moves, and the rest haven't.
spec fn had_room(lobby: Lobby, before: Scene, moved: [Guest], who: Int, move: Move) -> Bool {
  if move is :push(push) and push.outcome == :turned {
    push.door < before.doors.size and every cell: Cell {
      if before.doors[push.door].passes_over(cell, push.spin) {
        lobby.is_floor(cell)
          and if before.guests[who].cell() != some(cell) {
            (every earlier in 0..who { moved[earlier].cell() != some(cell) })
              and (every later in who..before.guests.size {
                before.guests[later].cell() != some(cell)
              })
          }
      }
    }
  }
}

pub spec fn is_orderly(lobby: Lobby, scene: Scene) -> Bool {
  lobby.is_floor(lobby.mat()) and every who, guest in scene.guests {
    if guest.cell() is some(cell) {
      lobby.is_floor(cell) and every other in 0..who { scene.guests[other].cell() != some(cell) }
    }
  }
}
