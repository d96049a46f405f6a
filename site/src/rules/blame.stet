// Finds where doors changed a guest's way, and who had turned them.
import ./beat { Move }
import ./door { Door }
import ./grid { Cell, Heading }
import ./lobby { Lobby }
import ./night { Night }

// One guest's move in one beat. Beats are numbered from 1.
pub data Instant { beat: Size, guest: Size }

// A door `lets_by` a guest whom it would have turned aside before it was last turned.
pub type Effect = turns_aside | lets_by

// `last_turn` is none if the door was still as the player installed it.
pub data Detour { beat: Size, cell: Cell, door: Size, effect: Effect, last_turn: Instant? }

// Every time that a door changed this guest's way, in order.
pub fn detours(lobby: Lobby, night: Night, guest: Size) -> List<Detour> {
  var found = List<Detour>()
  for beat in 1..=night.length() {
    if detour_at(lobby, night, Instant { beat, guest }) is some(detour) { found.push(detour) }
  }

  found
}

// The detour that's blamed for a guest going astray. It's the last one at a door that somebody else
// had turned, or failing that, the last of any kind.
pub fn misleading(all: [Detour], guest: Size) -> Detour? {
  claim (result is none) == all.is_empty()

  by_another = all.last_where(detour => detour.last_turn is some(turn) and turn.guest != guest)
  if by_another is some(detour) { return detour }
  all.last()
}

// Who had last turned the door by the end of this beat.
pub fn last_to_turn(night: Night, door: Size, beat: Size) -> Size? {
  last_turn(night.moves, door, Instant { beat, guest: night.last_scene().guests.size })?.guest
}

fn detour_at(lobby: Lobby, night: Night, now: Instant) -> Detour? {
  :walking(cell, heading) = night.scenes[now.beat - 1].guests[now.guest] else return none
  move = night.moves[now.beat - 1][now.guest]
  if move is :push(push) and move.is_blocked() {
    turn = last_turn(night.moves, push.door, now)
    return Detour { beat: now.beat, cell, door: push.door, effect: :turns_aside, last_turn: turn }
  }

  if move is not (:walk | :push(_)) { return none }

  // Doors stand clear of each other, so at most one has this cell in its drum.
  door = try night.scenes[0].doors.find_where(door => door.covers(cell))
  turn = try last_turn(night.moves, door, now)
  if not would_jam(lobby, night.scenes[turn.beat - 1].doors[door], cell, heading) { return none }
  Detour { beat: now.beat, cell, door, effect: :lets_by, last_turn: turn }
}

fn would_jam(lobby: Lobby, door: Door, from: Cell, heading: Heading) -> Bool {
  spin = door.spin_from(from, heading) else return false
  door.sweep(spin).any(cell => not lobby.is_floor(cell))
}

// The latest move before `now` that turned the door.
fn last_turn(moves: [List<Move>], door: Size, now: Instant) -> Instant? {
  require now.beat <= moves.size

  // Whoever is named did turn that door, and beforehand.
  claim if result is some(turn) {
    is_before(turn.beat, turn.guest, now)
      and moves[turn.beat - 1][turn.guest].turn_of(door) is not none
  }

  // Nobody turned it in between, and if nobody is named, nobody had turned it at all.
  claim every at, row in moves {
    every guest, move in row {
      if move.turn_of(door) is not none and is_before(at + 1, guest, now) {
        result is some(turn)
          and (at + 1 < turn.beat or (at + 1 == turn.beat and guest <= turn.guest))
      }
    }
  }

  for at in reverse 0..now.beat {
    row = moves[at]
    played = if at + 1 == now.beat { min(now.guest, row.size) } else { row.size }
    if row[..played].find_last_where(move => move.turn_of(door) is not none) is some(guest) {
      return Instant { beat: at + 1, guest }
    }
  }

  none
}

spec fn is_before(beat: Int, guest: Int, now: Instant) -> Bool {
  beat < now.beat or (beat == now.beat and guest < now.guest)
}
