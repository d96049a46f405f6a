// The lap that a stuck guest walks for ever. It's read from the night's loop, since nothing short
// of a repeat of the complete state shows that a guest will never get away.
import ./door { Door }
import ./lobby { Lobby }
import ./night { Night }
import ./night_facts { are_consecutive, has_closed, scene_at }
import ./scene { Guest, Scene }

// The guest is on the same square at both of these beats, facing the same way.
pub data Lap { start: Size, end: Size } where start < end

pub fn Lap.length(self) -> Size { @end - @start }

pub fn first_laps(night: Night) -> List<Lap?> {
  claim result.size == night.last_scene().guests.size
  claim every who, first in result { first == first_lap(night, who) }

  List.filled_by(night.last_scene().guests.size, who => first_lap(night, who))
}

// This is none for a guest who isn't stuck.
pub fn first_lap(night: Night, who: Size) -> Lap? {
  claim (result is not none)
    == (night.ending is :endless(_) and night.last_scene().guests[who] is :walking(_, _))

  // No shorter lap fits the loop, and this one doesn't fit a beat earlier. The lemmas below carry
  // that on for ever.
  claim if result is some(lap) and night.ending is :endless(from) and has_closed(night, from) {
    lap.start <= from
      and lap.end - lap.start <= night.moves.size - from
      and repeats(night, who, lap.start, night.moves.size, lap.end - lap.start)
      and (every shorter in 1..lap.end - lap.start {
        not repeats(night, who, from, night.moves.size, shorter)
      })
      and (lap.start == 0 or ever(night, who, lap.start - 1) != ever(night, who, lap.end - 1))
  }

  :endless(from) = night.ending else return none
  if night.last_scene().guests[who] is not :walking(_, _) { return none }

  // The guest's walk always repeats with the lobby's loop, but there may be several laps in that.
  var length: Size = 1
  while not repeats_in_loop(night, who, from, length) { length += 1 }

  var start = from
  while start > 0 and guest_at(night, who, start - 1) == guest_at(night, who, start - 1 + length) {
    start -= 1
  }

  Lap { start, end: start + length }
}

// Whether, at every beat of the loop, the guest is just as they will be `length` beats later.
fn repeats_in_loop(night: Night, who: Size, from: Size, length: Size) -> Bool {
  claim if has_closed(night, from) and length <= night.moves.size - from {
    result == repeats(night, who, from, night.moves.size, length)
  }

  for at in from..night.length() {
    later = if at + length > night.length() {
      at + length - night.length() + from
    } else {
      at + length
    }

    if guest_at(night, who, at) != guest_at(night, who, later) { return false }
  }

  true
}

fn guest_at(night: Night, who: Size, beat: Size) -> Guest { night.scenes[beat].guests[who] }

spec fn ever(night: Night, who: Size, at: Int) -> Guest? { scene_at(night, at)?.guests.get(who) }

spec fn repeats(night: Night, who: Size, from: Int, to: Int, length: Int) -> Bool {
  every at in from..to { ever(night, who, at) == ever(night, who, at + length) }
}

// The harm would be to give up on a guest who'd have got away, or gone round differently. But
// however long the rules play on after the night's end, the guest keeps walking that lap.
pub proof fn lap_comes_true(
  lobby: Lobby,
  doors: [Door],
  who: Size,
  lap: Lap,
  played_on: [Scene],
  at: Int,
) {
  require night.run(lobby, doors) returns _ and who < lobby.rooms.size

  spec played = night.run(lobby, doors)

  require first_lap(played, who) returns _ and first_lap(played, who) == some(lap)
  require played_on.first() == some(played.scenes[0]) and are_consecutive(lobby, played_on)
  require lap.start <= at and at + (lap.end - lap.start) < played_on.size

  claim lap.end <= played.moves.size
  claim played_on[at].guests.get(who) is some(:walking(_, _))
  claim played_on[at].guests.get(who) == played_on[at + (lap.end - lap.start)].guests.get(who)

  if played.ending is :endless(from) {
    lap_repeats(played, who, from, lap, at)
    night_facts.loop_is_played(lobby, played, from, played_on, at)
    night_facts.loop_is_played(lobby, played, from, played_on, at + (lap.end - lap.start))
    keeps_walking(lobby, played, who, from, lap, at)
  }
}

proof fn keeps_walking(lobby: Lobby, night: Night, who: Size, from: Size, lap: Lap, at: Int) {
  require night.keeps_the_rules(lobby) and has_closed(night, from)
  require who < lobby.rooms.size and at >= lap.start
  require first_lap(night, who) returns _ and first_lap(night, who) == some(lap)
  decreases if at < from { from - at } else if at > night.moves.size { at } else { 0 }
  claim ever(night, who, at) is some(:walking(_, _))

  if at < from {
    keeps_walking(lobby, night, who, from, lap, at + (lap.end - lap.start))
  } else if at > night.moves.size {
    keeps_walking(lobby, night, who, from, lap, at - (night.moves.size - from))
  } else {
    night_facts.goes_one_way(lobby, night, who, from, at)
    night_facts.goes_one_way(lobby, night, who, at, night.moves.size)
  }
}

// No walk that the guest repeats for ever is shorter than their lap, or begins before it. It's
// enough that they keep repeating it for as many beats as the night has.
pub proof fn lap_is_first(night: Night, who: Size, from: Size, lap: Lap, start: Int, length: Int) {
  require has_closed(night, from)
  require first_lap(night, who) returns _ and first_lap(night, who) == some(lap)
  require start >= 0 and length > 0 and repeats(night, who, start, start + night.moves.size, length)
  claim lap.start <= start and lap.end - lap.start <= length

  prove every at in from..night.moves.size {
    ever(night, who, at) == ever(night, who, at + length)
  } by {
    repeats_earlier(night, who, from, start, length, at)
  }

  // A walk that began earlier would carry the lap back by a beat, where it doesn't fit.
  if start < lap.start { lap_repeats(night, who, from, lap, lap.start - 1 + length) }
}

// What repeats in a later round of the lobby's loop did so in the first.
proof fn repeats_earlier(night: Night, who: Size, from: Size, start: Int, length: Int, at: Int) {
  require has_closed(night, from) and from <= at < start + night.moves.size
  require length > 0 and repeats(night, who, start, start + night.moves.size, length)
  decreases max(start - at, 0)
  claim ever(night, who, at) == ever(night, who, at + length)

  if at < start {
    repeats_earlier(night, who, from, start, length, at + (night.moves.size - from))
  }
}

proof fn lap_repeats(night: Night, who: Size, from: Size, lap: Lap, at: Int) {
  require has_closed(night, from) and at >= lap.start
  require first_lap(night, who) returns _ and first_lap(night, who) == some(lap)
  claim ever(night, who, at) == ever(night, who, at + (lap.end - lap.start))

  if at >= night.moves.size {
    lap_repeats(night, who, from, lap, at - (night.moves.size - from))
  }
}
