// What every move has to be, as the README's first three rules say. Nothing here runs: `play` is
// proved to obey it.
import ./beat { Move, Push }
import ./door { Door, stand_apart }
import ./grid { Cell, Heading }
import ./lobby { Lobby }
import ./plan { is_clear_of_doorways }
import ./scene { Guest, Scene }

// Guests move one after another. So each finds the scene as it was `before` the beat, except that
// the earlier arrivals have made their `moves`, and are where `moved` says.
pub spec data Situation { lobby: Lobby, before: Scene, moves: [Move], moved: [Guest] }

pub spec fn situation(
  lobby: Lobby,
  before: Scene,
  moves: [Move],
  after: [Guest],
  who: Int,
) -> Situation {
  require 0 <= who <= moves.size and who <= after.size

  Situation { lobby, before, moves: moves[..who], moved: after[..who] }
}

pub spec fn are_lawful(lobby: Lobby, before: Scene, moves: [Move], after: [Guest]) -> Bool {
  moves.size <= before.guests.size == after.size and every who, move in moves {
    found = situation(lobby, before, moves, after, who)
    match before.guests[who] {
      :walking(from, heading) => found.calls_for(from, heading, move)
      :on_coach => (move == :come_in) == found.lets_in(who)
      :in_room(_) => move == :stay
    }
  }
}

// The head of the line comes in when the countdown runs out, if the mat is free.
pub spec fn Situation.lets_in(self, who: Size) -> Bool {
  require who < @before.guests.size

  (who == 0 or @before.guests[who - 1] != :on_coach)
    and @before.pause <= 1
    and not @moves.has(:come_in)
    and @is_vacant(@lobby.mat())
}

// No two of these cases can hold at once, so a guest makes a move whenever its condition holds.
pub spec fn Situation.calls_for(self, from: Cell, heading: Heading, move: Move) -> Bool {
  // A wing has its door's circle on both sides, so there's no room behind it and no second wing.
  claim if result and are_well_placed(@lobby, @before.doors) {
    every index in 0..@before.doors.size {
      if @door(index).lies_across(from, heading) { move == :bump(:wall) or move.pushes(index) }
    }
  }

  if not (from.next(heading) returns _) { return false }
  to = from.next(heading)
  is_open = @lobby.is_floor(to)
    and every index in 0..@before.doors.size { not @door(index).lies_across(from, heading) }

  match move {
    :walk => is_open and @is_vacant(to)
    :bump(:guest(other)) => is_open and @is_at(other, to)
    :bump(:wall) => not @lobby.is_floor(to) and @lobby.tile(to) is not :room(_)
    :check_in(room) => @lobby.tile(to) == :room(room)
    :push(push) => @lobby.is_floor(to) and @calls_for_push(from, heading, push)
    :stay | :come_in => false
  }
}

spec fn Situation.calls_for_push(self, from: Cell, heading: Heading, push: Push) -> Bool {
  if push.door >= @before.doors.size { return false }
  door = @door(push.door)
  if not door.lies_across(from, heading) or push.spin != door.spin_of(from, heading) {
    return false
  }

  // Another guest is the reason only if no wall or palm would have jammed the push anyway.
  is_all_floor = every cell: Cell {
    if door.passes_over(cell, push.spin) { @lobby.is_floor(cell) }
  }

  match push.outcome {
    :jammed(cell, :wall) => door.passes_over(cell, push.spin) and not @lobby.is_floor(cell)
    :lost_to(rival) => is_all_floor and @has_hold(rival, push.door)
    :jammed(cell, :guest(other)) => is_all_floor
      and @is_unheld(push.door)
      and door.passes_over(cell, push.spin)
      and cell != from
      and @is_at(other, cell)
    :turned => is_all_floor and @is_unheld(push.door) and every cell: Cell {
      if door.passes_over(cell, push.spin) { cell == from or @is_vacant(cell) }
    }
  }
}

// The first guest to push a door has hold of it for the rest of that beat.
pub spec fn Situation.has_hold(self, who: Size, door: Size) -> Bool {
  who < @moves.size
    and @moves[who].pushes(door)
    and every move in @moves[..who] { not move.pushes(door) }
}

pub spec fn Situation.is_unheld(self, door: Size) -> Bool {
  every move in @moves { not move.pushes(door) }
}

pub spec fn Situation.door(self, index: Size) -> Door {
  require index < @before.doors.size

  door = @before.doors[index]
  if any move in @moves { move.turn_of(index) == some(:clockwise) } {
    return door.turned(:clockwise)
  }

  if any move in @moves { move.turn_of(index) == some(:counterclockwise) } {
    return door.turned(:counterclockwise)
  }

  door
}

spec fn Situation.guest(self, who: Size) -> Guest {
  require who < @before.guests.size

  if who < @moved.size { @moved[who] } else { @before.guests[who] }
}

pub spec fn Situation.is_at(self, who: Size, cell: Cell) -> Bool {
  who < @before.guests.size and @guest(who).cell() == some(cell)
}

spec fn Situation.is_vacant(self, cell: Cell) -> Bool {
  every who in 0..@before.guests.size { not @is_at(who, cell) }
}

// Whether the scene has every guest and door just as they are in this situation.
pub spec fn Situation.matches(self, scene: Scene) -> Bool {
  scene.guests.size == @before.guests.size
    and scene.doors.size == @before.doors.size
    and (every who, guest in scene.guests { guest == @guest(who) })
    and (every index, door in scene.doors { door == @door(index) })
}

// A guest is let into a room without a look at the wings, and pushes only one door. That's safe
// where doors stand like this, as they do in every plan.
pub spec fn are_well_placed(lobby: Lobby, doors: [Door]) -> Bool {
  stand_apart(doors) and every door in doors { is_clear_of_doorways(lobby, door) }
}

// Whoever gets past a wing has turned its door, even on the way in from the coach or into a room.
pub spec fn nobody_slips_by(lobby: Lobby, before: Scene, moves: [Move], after: [Guest]) -> Bool {
  moves.size == before.guests.size == after.size and every who, move in moves {
    every index in 0..before.doors.size {
      door = situation(lobby, before, moves, after, who).door(index)
      if after[who].cell() != before.guests[who].cell() {
        match before.guests[who] {
          :walking(from, heading) =>
            not door.lies_across(from, heading) or move.turn_of(index) is not none
          else => not door.lies_across(lobby.entrance(), :east)
        }
      }
    }
  }
}
