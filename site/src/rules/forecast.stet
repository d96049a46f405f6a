// What the player is told about a night before it's played. It's all read from the night's record,
// which is the one that the replay shows.
import ./beat { Move }
import ./blame { Instant }
import ./door { Door }
import ./grid { Cell }
import ./night { Night }

pub type Fate = room(Size) | endless_loop | undecided

pub fn fate(night: Night, who: Size) -> Fate {
  spec guest = night.last_scene().guests[who]
  claim match result {
    :room(room) => guest == :in_room(room)
    :endless_loop => guest is not :in_room(_) and night.ending is :endless(_)
    :undecided => guest is not :in_room(_) and night.ending is not :endless(_)
  }

  if night.last_scene().guests[who] is :in_room(room) { return :room(room) }
  if night.ending is :endless(_) { :endless_loop } else { :undecided }
}

// A door that a guest finds with its wings moved, and the last guest to have turned it.
pub data Leftover { door: Door, turned_by: Size }

pub fn leftovers(night: Night, who: Size) -> List<Leftover> {
  var found = List<Leftover>()
  for index in 0..night.scenes[0].doors.size {
    if leftover(night, who, index) is some(left) { found.push(left) }
  }

  found
}

// The door as it stands just before the guest's first move from inside its circle, unless that's as
// it was installed. An earlier arrival may have turned it in that very beat.
fn leftover(night: Night, who: Size, index: Size) -> Leftover? {
  installed = night.scenes[0].doors[index]
  at = try night.scenes[..night.length()].find_where(scene => {
    scene.guests[who].cell() is some(cell) and installed.covers(cell)
  })

  turn = try blame.last_turn(night.moves, index, Instant { beat: at + 1, guest: who })
  door = night.scenes[turn.beat].doors[index]
  if door.wings() == installed.wings() { none } else { Leftover { door, turned_by: turn.guest } }
}

// How a guest's walk compares with those of the earlier arrivals.
pub type Course = leads | never_gets_in | follows(leader: Size, until: Until)
pub type Until = in_room | night_ends | parting(Parting)

// On this square, either the guest or their leader turns right, and the other goes on.
pub data Parting { cell: Cell, turner: Size, cause: Cause }
pub type Cause = door(Size) | guest(Size)

pub fn course(night: Night, who: Size) -> Course {
  if who == 0 { return :leads }
  if arrival(night, who) is none { return :never_gets_in }

  var leader: Size = 0, longest: Size = 0
  for earlier in 0..who {
    matched = moves_in_common(night, who, earlier)
    if matched >= longest { (leader, longest) = (earlier, matched) }
  }

  :follows(leader, until_after(night, who, leader, longest))
}

pub fn Course.parting_square(self) -> Cell? {
  if self is :follows(_, :parting(parting)) { parting.cell } else { none }
}

fn until_after(night: Night, who: Size, leader: Size, matched: Size) -> Until {
  own = step(night, who, matched) else {
    return if night.last_scene().guests[who] is :in_room(_) { :in_room } else { :night_ends }
  }

  led = step(night, leader, matched) else panic("an earlier arrival has had longer to walk")
  (turner, move) = if own.move.is_blocked() { (who, own.move) } else { (leader, led.move) }
  cause: Cause = match move {
    :push(push) => :door(push.door)
    :bump(:guest(other)) => :guest(other)
    else => panic("a wall would have stopped both of them")
  }

  :parting(Parting { cell: own.cell, turner, cause })
}

// Everybody starts on the mat facing east, so two guests keep to the same squares for as long as
// they go on and turn right alike.
fn moves_in_common(night: Night, who: Size, other: Size) -> Size {
  var count: Size = 0
  while step(night, who, count) is some(own)
      and step(night, other, count) is some(theirs)
      and own.move.is_blocked() == theirs.move.is_blocked() {
    count += 1
  }

  count
}

data Step { cell: Cell, move: Move }

// The move that a guest makes after this many others, counting from the mat.
fn step(night: Night, who: Size, count: Size) -> Step? {
  at = (try arrival(night, who)) + count
  if at >= night.length() { return none }
  Step { cell: try night.scenes[at].guests[who].cell(), move: night.moves[at][who] }
}

// The beat in which a guest comes onto the mat.
fn arrival(night: Night, who: Size) -> Size? {
  night.scenes.find_where(scene => scene.guests[who] != :on_coach)
}
