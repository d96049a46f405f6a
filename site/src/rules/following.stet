// Whom each guest follows, and where the two part, as the forecast's sentence and mark tell it.
import ./beat { Move }
import ./grid { Cell }
import ./lobby { Lobby }
import ./night { Night }
import ./night_facts

// How a guest's walk compares with those of the earlier arrivals.
pub type Course = leads | never_gets_in | follows(leader: Size, until: Until)
pub type Until = in_room | night_ends | parting(Parting)

// On this square, either the guest or their leader turns right, and the other goes on.
pub data Parting { cell: Cell, turner: Size, cause: Cause }
pub type Cause = door(Size) | guest(Size)

pub fn course(night: Night, who: Size) -> Course {
  claim (result == :leads) == (who == 0)
  claim (result == :never_gets_in)
    == (who > 0 and every scene in night.scenes { scene.guests.get(who) == some(:on_coach) })

  // No earlier arrival matches for longer than the leader, and no nearer one for as long.
  claim if result is :follows(leader, until) {
    matched = moves_in_common(night, who, leader)
    leader < who and until == until_after(night, who, leader, matched) and every other in 0..who {
      moves_in_common(night, who, other) < matched
        or (moves_in_common(night, who, other) == matched and other <= leader)
    }
  }

  // `course_comes_true` relies on this.
  claim if result is :follows(leader, _) {
    moves_in_common(night, who, leader) returns _
      and until_after(night, who, leader, moves_in_common(night, who, leader)) returns _
  }

  if who == 0 { return :leads }
  if arrival(night, who) is none { return :never_gets_in }

  var leader: Size = 0, longest: Size = 0
  for earlier in 0..who {
    invariant if earlier == 0 {
      longest == 0
    } else {
      leader < earlier and longest == moves_in_common(night, who, leader)
    }

    invariant every other in 0..earlier {
      moves_in_common(night, who, other) < longest
        or (moves_in_common(night, who, other) == longest and other <= leader)
    }

    matched = moves_in_common(night, who, earlier)
    if matched >= longest { (leader, longest) = (earlier, matched) }
  }

  :follows(leader, until_after(night, who, leader, longest))
}

pub fn Course.parting_square(self) -> Cell? {
  if self is :follows(_, :parting(parting)) { parting.cell } else { none }
}

fn until_after(night: Night, who: Size, leader: Size, matched: Size) -> Until {
  own = step(night, who, matched) else {
    return if night.last_scene().guests[who] is :in_room(_) { :in_room } else { :night_ends }
  }

  led = step(night, leader, matched) else panic("an earlier arrival has had longer to walk")
  (turner, move) = if own.move.is_blocked() { (who, own.move) } else { (leader, led.move) }
  cause: Cause = match move {
    :push(push) => :door(push.door)
    :bump(:guest(other)) => :guest(other)
    else => panic("a wall would have stopped both of them")
  }

  :parting(Parting { cell: own.cell, turner, cause })
}

// Everybody starts on the mat facing east, so two guests keep to the same squares for as long as
// they go on and turn right alike.
fn moves_in_common(night: Night, who: Size, other: Size) -> Size {
  claim every count in 0..result { move_alike(night, who, other, count) }
  claim not move_alike(night, who, other, result)

  var count: Size = 0
  while step(night, who, count) is some(own)
      and step(night, other, count) is some(theirs)
      and own.move.is_blocked() == theirs.move.is_blocked() {
    count += 1
  }

  count
}

data Step { cell: Cell, move: Move }

// The move that a guest makes after this many others, counting from the mat.
fn step(night: Night, who: Size, count: Size) -> Step? {
  claim every start in 0..night.scenes.size {
    if comes_in_at(night, who, start) {
      match result {
        some(made) => move_from(night, who, start + count, made.cell) == some(made.move)
        none => every cell: Cell { move_from(night, who, start + count, cell) is none }
      }
    }
  }

  at = (try arrival(night, who)) + count
  if at >= night.length() { return none }
  Step { cell: try night.scenes[at].guests[who].cell(), move: night.moves[at][who] }
}

// The beat in which a guest comes onto the mat.
fn arrival(night: Night, who: Size) -> Size? {
  night.scenes.find_where(scene => scene.guests[who] != :on_coach)
}

spec fn comes_in_at(night: Night, who: Size, beat: Size) -> Bool {
  night.scenes.get(beat)?.guests.get(who) is some(:walking(_, _))
    and every earlier in 0..beat { night.scenes[earlier].guests.get(who) == some(:on_coach) }
}

spec fn move_alike(night: Night, who: Size, other: Size, count: Size) -> Bool {
  step(night, who, count) is some(own)
    and step(night, other, count) is some(theirs)
    and own.move.is_blocked() == theirs.move.is_blocked()
}

// This goes by the night's record alone, and not by how the moves were counted.
spec fn comes_true(lobby: Lobby, night: Night, who: Size, leader: Size, until: Until) -> Bool {
  require night.keeps_the_rules(lobby) and leader < who < lobby.rooms.size

  last = night.scenes[night.moves.size].guests
  match until {
    :in_room => last[who] is :in_room(_) and last[who] == last[leader]
    :night_ends => last[who] is :walking(_, _)
    :parting(parting) => (parting.turner == who or parting.turner == leader)
      and is_stopped(night, parting)
      and goes_on(night, if parting.turner == who { leader } else { who }, parting.cell)
  }
}

spec fn is_stopped(night: Night, parting: Parting) -> Bool {
  any at in 0..night.moves.size {
    move_from(night, parting.turner, at, parting.cell) is some(move) and match parting.cause {
      :door(door) => move.pushes(door) and move.turn_of(door) is none
      :guest(other) => move == :bump(:guest(other))
    }
  }
}

spec fn goes_on(night: Night, who: Size, cell: Cell) -> Bool {
  any at in 0..night.moves.size {
    move_from(night, who, at, cell) is some(move) and not move.is_blocked()
  }
}

// The move that a guest makes from this scene, if they're on this square in it.
spec fn move_from(night: Night, who: Size, at: Int, cell: Cell) -> Move? {
  guest = try night.scenes.get(at)?.guests.get(who)
  if guest.cell() == some(cell) { night.moves.get(at)?.get(who) } else { none }
}

// The harm would be to tell of something that doesn't happen.
pub proof fn course_comes_true(lobby: Lobby, night: Night, who: Size, leader: Size, until: Until) {
  require night.keeps_the_rules(lobby) and who < lobby.rooms.size
  require course(night, who) returns _ and course(night, who) == :follows(leader, until)
  claim comes_true(lobby, night, who, leader, until)

  matched = moves_in_common(night, who, leader)
  if arrival(night, who) is some(own) and arrival(night, leader) is some(theirs) {
    walk_together(lobby, night, who, leader, own, theirs, matched)
    night_facts.goes_one_way(lobby, night, who, own + matched, night.moves.size)
    night_facts.goes_one_way(lobby, night, leader, theirs + matched, night.moves.size)
    prove until == until_after(night, who, leader, matched)
    if until is :parting(parting) {
      (other, turned, went) = if parting.turner == who {
        (leader, own, theirs)
      } else {
        (who, theirs, own)
      }

      prove move_from(night, parting.turner, turned + matched, parting.cell) is some(move)
        and move.is_blocked()
      prove move_from(night, other, went + matched, parting.cell) is some(move)
        and not move.is_blocked()
    }
  } else {
    night_facts.ahead_came_in_first(lobby, night, who, leader, arrival(night, who) else 0)
  }
}

// Two guests who have moved alike are on the same square and facing the same way, or in one room.
proof fn walk_together(
  lobby: Lobby,
  night: Night,
  who: Size,
  other: Size,
  own: Size,
  theirs: Size,
  moves: Size,
) {
  require night.keeps_the_rules(lobby) and other < who < lobby.rooms.size
  require arrival(night, who) == some(own) and arrival(night, other) == some(theirs)
  require every count in 0..moves { move_alike(night, who, other, count) }
  claim own + moves <= night.moves.size and theirs + moves <= night.moves.size
  claim night.scenes[own + moves].guests[who] == night.scenes[theirs + moves].guests[other]
  claim night.scenes[own + moves].guests[who] != :on_coach

  if moves > 0 {
    walk_together(lobby, night, who, other, own, theirs, moves - 1)
    prove move_alike(night, who, other, moves - 1)
    step_together(lobby, night, who, other, own + moves - 1, theirs + moves - 1)
  } else {
    prove own > 0 and night.scenes[own - 1].guests[who] == :on_coach
    prove theirs > 0 and night.scenes[theirs - 1].guests[other] == :on_coach
  }
}

proof fn step_together(
  lobby: Lobby,
  night: Night,
  who: Size,
  other: Size,
  own: Size,
  theirs: Size,
) {
  require night.keeps_the_rules(lobby) and other < who < lobby.rooms.size
  require own < night.moves.size and theirs < night.moves.size
  require night.scenes[own].guests[who] is :walking(_, _)
  require night.scenes[own].guests[who] == night.scenes[theirs].guests[other]
  require night.moves[own][who].is_blocked() == night.moves[theirs][other].is_blocked()
  claim night.scenes[own + 1].guests[who] == night.scenes[theirs + 1].guests[other]

  night_facts.steps_or_turns(lobby, night, who, own)
  night_facts.steps_or_turns(lobby, night, other, theirs)
}
