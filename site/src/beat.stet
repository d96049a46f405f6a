// One beat of the hotel's clock, in which each guest makes one move, in the order of their arrival.
import ./door { Door }
import ./grid { Cell, Heading, Spin }
import ./lobby { Lobby }
import ./scene { Guest, Scene }

// The beats between one guest coming in and the next.
pub const arrival_gap = 3

pub type Obstacle = wall | guest(Size)

pub type Outcome = turned | jammed(Cell, Obstacle) | lost_to(Size)

pub data Push { door: Size, spin: Spin, outcome: Outcome }

pub type Move = stay | come_in | walk | check_in(Size) | bump(Obstacle) | push(Push)

pub data Beat { moves: List<Move>, after: Scene }

pub fn Move.pushes(self, door: Size) -> Bool { self is :push(push) and push.door == door }

// The way that this move turns the door, if it does.
pub fn Move.turn_of(self, door: Size) -> Spin? {
  if self is :push(push) and push.door == door and push.outcome == :turned { return push.spin }
  none
}

pub fn Move.is_blocked(self) -> Bool {
  self is :bump(_) or (self is :push(push) and push.outcome != :turned)
}

pub fn play(lobby: Lobby, before: Scene) -> Beat {
  var after = Scene { ..before, pause: max(before.pause - 1, 0) }
  var moves = List<Move>()
  for who in 0..before.guests.size {
    move = take_turn(lobby, edit after, who, moves)
    moves.push(move)
  }

  Beat { moves, after }
}

// `earlier` has this beat's moves by the guests who arrived before this one.
fn take_turn(lobby: Lobby, edit scene: Scene, who: Size, earlier: [Move]) -> Move {
  match copy scene.guests[who] {
    :in_room(_) => :stay
    :on_coach => try_entering(lobby, edit scene, who)
    :walking(cell, heading) => {
      move = choose(lobby, scene, cell, heading, earlier)
      scene.guests[who] = walker_after(cell, heading, move)
      if move is :push(push) and push.outcome == :turned {
        scene.doors[push.door] = scene.doors[push.door].turned(push.spin)
      }

      move
    }
  }
}

fn try_entering(lobby: Lobby, edit scene: Scene, who: Size) -> Move {
  is_next = who == 0 or scene.guests[who - 1] != :on_coach
  if not is_next or scene.pause > 0 or scene.guest_at(lobby.mat()) is not none { return :stay }

  scene.guests[who] = :walking(lobby.mat(), :east)
  scene.pause = arrival_gap
  :come_in
}

fn choose(lobby: Lobby, scene: Scene, from: Cell, heading: Heading, earlier: [Move]) -> Move {
  ahead = from.next(heading)
  if lobby.tile(ahead) is :room(room) { return :check_in(room) }
  if not lobby.is_floor(ahead) { return :bump(:wall) }

  for index, door in scene.doors {
    spin = door.spin_from(from, heading) else continue
    outcome = match earlier.find_where(move => move.pushes(index)) {
      some(rival) => Outcome.lost_to(rival)
      none => try_sweep(lobby, scene, door, spin, from)
    }

    return :push(Push { door: index, spin, outcome })
  }

  if scene.guest_at(ahead) is some(other) { :bump(:guest(other)) } else { :walk }
}

// The pusher's own cell doesn't count, since they leave it as the door turns.
fn try_sweep(lobby: Lobby, scene: Scene, door: Door, spin: Spin, pusher: Cell) -> Outcome {
  for cell in door.sweep(spin) {
    if not lobby.is_floor(cell) { return :jammed(cell, :wall) }
    if cell != pusher and scene.guest_at(cell) is some(other) {
      return :jammed(cell, :guest(other))
    }
  }

  :turned
}

fn walker_after(from: Cell, heading: Heading, move: Move) -> Guest {
  if move is :check_in(room) { return :in_room(room) }
  if move.is_blocked() {
    :walking(from, heading.right())
  } else {
    :walking(from.next(heading), heading)
  }
}
