// Finds where doors changed a guest's way, and who had turned them.
import ./beat { Move, Outcome, Push }
import ./door { Door }
import ./grid { Cell, Heading }
import ./laws
import ./lobby { Lobby }
import ./night { Night }

// One guest's move in one beat. Beats are numbered from 1.
pub data Instant { beat: Size, guest: Size }

// A door `lets_by` a guest whom it would have turned aside before it was last turned.
pub type Effect = turns_aside | lets_by

// Another guest who was in the way of a push that no wall or palm would have jammed.
pub data Blocker { guest: Size, how: Hindrance }
pub type Hindrance = had_hold | in_sweep

// `last_turn` is none if the door was still as the player installed it.
pub data Detour {
  beat: Size,
  cell: Cell,
  door: Size,
  effect: Effect,
  last_turn: Instant?,
  blocker: Blocker? = none,
}

// Whoever was in the way, or else whoever had turned the door.
pub fn Detour.culprit(self) -> Size? {
  if @blocker is some(blocker) { blocker.guest } else { @last_turn?.guest }
}

// The detour that's blamed for a guest going astray. It's the last one where somebody else was in
// the way or had turned the door, or failing that, the last of any kind.
pub fn misleading(lobby: Lobby, night: Night, guest: Size) -> Detour? {
  // What's told did happen.
  claim if result is some(blamed) { happened(lobby, night, guest, blamed) }

  // No detour has a better right to the blame, and if none is blamed, there were none.
  claim if night.has_doors_apart() {
    every other: Detour {
      if happened(lobby, night, guest, other) {
        result is some(blamed) and outranks(blamed, other, guest)
      }
    }
  }

  // The harm would be to accuse a guest who wasn't in the way, or to let off one who was.
  claim if night.is_lawful(lobby) and result is some(blamed) and blamed.effect == :turns_aside {
    match blamed.blocker {
      some(named) => was_in_the_way(lobby, night, guest, blamed, named)
      none => every other: Blocker { not was_in_the_way(lobby, night, guest, blamed, other) }
    }
  }

  most_to_blame(detours(lobby, night, guest), guest)
}

// Every time that a door changed this guest's way, in order.
pub fn detours(lobby: Lobby, night: Night, guest: Size) -> List<Detour> {
  claim every detour in result { happened(lobby, night, guest, detour) }
  claim is_in_order(result)
  claim if night.has_doors_apart() {
    every detour: Detour {
      if happened(lobby, night, guest, detour) { result.has(detour) }
    }
  }

  var found = List<Detour>()
  for beat in 1..=night.length() {
    if detour_at(lobby, night, Instant { beat, guest }) is some(detour) { found.push(detour) }
  }

  found
}

fn most_to_blame(all: [Detour], guest: Size) -> Detour? {
  claim (result is none) == all.is_empty()
  claim if result is some(blamed) { all.has(blamed) }
  claim if is_in_order(all) and result is some(blamed) {
    every other in all { outranks(blamed, other, guest) }
  }

  by_another = all.last_where(detour => {
    detour.blocker is not none or (detour.last_turn is some(turn) and turn.guest != guest)
  })

  if by_another is some(detour) { return detour }
  all.last()
}

// Who had last turned the door by the end of this beat.
pub fn last_to_turn(night: Night, door: Size, beat: Size) -> Size? {
  spec end = Instant { beat, guest: night.last_scene().guests.size }
  claim match result {
    some(guest) => any at in 1..=beat {
      is_last_turn(night.moves, door, end, Instant { beat: at, guest })
    }
    none => is_last_turn(night.moves, door, end, none)
  }

  last_turn(night.moves, door, Instant { beat, guest: night.last_scene().guests.size })?.guest
}

fn detour_at(lobby: Lobby, night: Night, now: Instant) -> Detour? {
  claim if result is some(detour) {
    detour.beat == now.beat and happened(lobby, night, now.guest, detour)
  }

  claim if night.has_doors_apart() {
    every detour: Detour {
      if detour.beat == now.beat and happened(lobby, night, now.guest, detour) {
        result == some(detour)
      }
    }
  }

  :walking(cell, heading) = night.scenes[now.beat - 1].guests[now.guest] else return none
  move = night.moves[now.beat - 1][now.guest]
  if move is :push(push) and move.is_blocked() {
    turn = last_turn(night.moves, push.door, now)
    return Detour {
      beat: now.beat,
      cell,
      door: push.door,
      effect: :turns_aside,
      last_turn: turn,
      blocker: blocker_in(push.outcome),
    }
  }

  if move is not (:walk | :push(_)) { return none }

  // Doors stand clear of each other, so at most one has this cell in its circle.
  door = try night.installed_doors().find_where(door => door.covers(cell))
  turn = try last_turn(night.moves, door, now)
  if not would_jam(lobby, night.scenes[turn.beat - 1].doors[door], cell, heading) { return none }
  Detour { beat: now.beat, cell, door, effect: :lets_by, last_turn: turn }
}

fn blocker_in(outcome: Outcome) -> Blocker? {
  match outcome {
    :lost_to(guest) => Blocker { guest, how: :had_hold }
    :jammed(_, :guest(guest)) => Blocker { guest, how: :in_sweep }
    :jammed(_, :wall) | :turned => none
  }
}

fn would_jam(lobby: Lobby, door: Door, from: Cell, heading: Heading) -> Bool {
  claim result == bars_the_way(lobby, door, from, heading)

  spin = door.spin_from(from, heading) else return false
  door.sweep(spin).any(cell => not lobby.is_floor(cell))
}

// The latest move before `now` that turned the door.
pub fn last_turn(moves: [List<Move>], door: Size, now: Instant) -> Instant? {
  require now.beat <= moves.size
  claim is_last_turn(moves, door, now, result)

  for at in reverse 0..now.beat {
    row = moves[at]
    played = if at + 1 == now.beat { min(now.guest, row.size) } else { row.size }
    if row[..played].find_last_where(move => move.turn_of(door) is not none) is some(guest) {
      return Instant { beat: at + 1, guest }
    }
  }

  none
}

// Whether the night's record bears out every part of this detour, by the README's rule 16.
spec fn happened(lobby: Lobby, night: Night, guest: Size, detour: Detour) -> Bool {
  if not 1 <= detour.beat <= night.moves.size { return false }
  before = night.scenes.get(detour.beat - 1) else return false
  some(:walking(cell, heading)) = before.guests.get(guest) else return false
  move = night.moves[detour.beat - 1].get(guest) else return false
  now = Instant { beat: detour.beat, guest }
  if cell != detour.cell or not is_last_turn(night.moves, detour.door, now, detour.last_turn) {
    return false
  }

  match detour.effect {
    :turns_aside => move is :push(push) and push.door == detour.door and match push.outcome {
      :turned => false
      :jammed(_, :wall) => detour.blocker is none
      :jammed(_, :guest(other)) => detour.blocker == some(Blocker { guest: other, how: :in_sweep })
      :lost_to(rival) => detour.blocker == some(Blocker { guest: rival, how: :had_hold })
    }
    :lets_by => {
      turn = detour.last_turn else return false
      unturned = night.scenes.get(turn.beat - 1)?.doors.get(detour.door) else return false
      move is :walk | :push(Push { outcome: :turned, .. })
        and bars_the_way(lobby, unturned, cell, heading)
        and detour.blocker is none
    }
  }
}

// This goes by where everybody stood and who pushed first, and not by the reason that was recorded.
spec fn was_in_the_way(
  lobby: Lobby,
  night: Night,
  guest: Size,
  detour: Detour,
  blocker: Blocker,
) -> Bool {
  require night.is_lawful(lobby) and happened(lobby, night, guest, detour)

  (before, after) = (night.scenes[detour.beat - 1], night.scenes[detour.beat])
  :walking(from, heading) = before.guests[guest] else return false
  if detour.door >= before.doors.size { return false }
  found = laws.situation(lobby, before, night.moves[detour.beat - 1], after.guests, guest)
  door = found.door(detour.door)
  blocker.guest != guest and not bars_the_way(lobby, door, from, heading) and match blocker.how {
    :had_hold => found.has_hold(blocker.guest, detour.door)
    :in_sweep => found.is_unheld(detour.door) and any cell: Cell {
      door.passes_over(cell, door.spin_of(from, heading)) and found.is_at(blocker.guest, cell)
    }
  }
}

// Whether the door lies across this step, and has a wall or a palm in its sweep.
spec fn bars_the_way(lobby: Lobby, door: Door, from: Cell, heading: Heading) -> Bool {
  door.lies_across(from, heading) and any cell: Cell {
    door.passes_over(cell, door.spin_of(from, heading)) and not lobby.is_floor(cell)
  }
}

// Somebody else's doing comes before the guest's own or the player's, and then the later detour
// does.
spec fn outranks(blamed: Detour, other: Detour, guest: Size) -> Bool {
  if is_by_another(blamed, guest) == is_by_another(other, guest) {
    blamed.beat >= other.beat
  } else {
    is_by_another(blamed, guest)
  }
}

spec fn is_by_another(detour: Detour, guest: Size) -> Bool {
  detour.blocker is not none or (detour.last_turn?.guest else guest) != guest
}

spec fn is_in_order(detours: [Detour]) -> Bool {
  every later, detour in detours {
    every earlier in 0..later { detours[earlier].beat < detour.beat }
  }
}

pub spec fn is_last_turn(moves: [List<Move>], door: Size, now: Instant, named: Instant?) -> Bool {
  // Whoever is named did turn that door, and beforehand.
  is_true = if named is some(turn) {
    1 <= turn.beat <= moves.size
      and turn.guest < moves[turn.beat - 1].size
      and is_before(turn.beat, turn.guest, now)
      and moves[turn.beat - 1][turn.guest].turn_of(door) is not none
  } else {
    true
  }

  // Nobody turned it in between, and if nobody is named, nobody had turned it at all.
  is_true and every at, row in moves {
    every guest, move in row {
      if move.turn_of(door) is not none and is_before(at + 1, guest, now) {
        named is some(turn)
          and (at + 1 < turn.beat or (at + 1 == turn.beat and guest <= turn.guest))
      }
    }
  }
}

spec fn is_before(beat: Int, guest: Int, now: Instant) -> Bool {
  beat < now.beat or (beat == now.beat and guest < now.guest)
}
