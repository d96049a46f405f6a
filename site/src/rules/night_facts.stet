// What's true of any night, for the proofs about the forecast and about laps. Nothing here runs.
import ./beat
import ./lobby { Lobby }
import ./night { Night }
import ./scene { Scene }

// Where a walker ends up depends only on what's ahead, and on whether they're blocked.
pub proof fn steps_or_turns(lobby: Lobby, night: Night, who: Size, at: Size) {
  require night.keeps_the_rules(lobby) and who < lobby.rooms.size and at < night.moves.size
  claim if night.scenes[at].guests[who] is :walking(cell, heading) {
    night.scenes[at + 1].guests[who]
      == if night.moves[at][who].is_blocked() {
        :walking(cell, heading.right())
      } else if lobby.tile(cell.next(heading)) is :room(room) {
        :in_room(room)
      } else {
        :walking(cell.next(heading), heading)
      }
  }
}

// Nobody gets back on the coach, or leaves a room.
pub proof fn goes_one_way(lobby: Lobby, night: Night, who: Size, from: Int, to: Int) {
  require night.keeps_the_rules(lobby)
    and who < lobby.rooms.size
    and 0 <= from <= to <= night.moves.size

  spec before = night.scenes[from].guests[who]
  spec after = night.scenes[to].guests[who]
  claim if after == :on_coach { before == after }
  claim if before is :in_room(_) { before == after }

  if from < to { goes_one_way(lobby, night, who, from, to - 1) }
}

// Once a guest is off the coach, so is everybody ahead of them.
pub proof fn ahead_came_in_first(lobby: Lobby, night: Night, who: Size, ahead: Size, at: Size) {
  require night.keeps_the_rules(lobby) and ahead < who < lobby.rooms.size and at <= night.moves.size
  require night.scenes[at].guests[who] != :on_coach
  claim night.scenes[at].guests[ahead] != :on_coach

  if night.scenes[at - 1].guests[who] != :on_coach {
    ahead_came_in_first(lobby, night, who, ahead, at - 1)
  } else if ahead < who - 1 {
    ahead_came_in_first(lobby, night, who - 1, ahead, at - 1)
  }
}

// A door that nobody turns stays as it is.
pub proof fn door_stays(lobby: Lobby, night: Night, index: Size, from: Size, to: Size) {
  require night.keeps_the_rules(lobby)
    and from <= to <= night.moves.size
    and index < night.scenes[0].doors.size
  require every at in from..to {
    every move in night.moves[at] { move.turn_of(index) is none }
  }

  claim night.scenes[to].doors[index] == night.scenes[from].doors[index]

  if from < to { door_stays(lobby, night, index, from, to - 1) }
}

// Whether the night ends in a loop, whose last scene repeats the one at `from`.
pub spec fn has_closed(night: Night, from: Size) -> Bool {
  night.ending == :endless(from)
    and night.scenes.size == night.moves.size + 1
    and from < night.moves.size
    and night.scenes[from] == night.scenes[night.moves.size]
}

// The scene at any beat, however long after the night's end, if its loop goes on and on.
pub spec fn scene_at(night: Night, at: Int) -> Scene? {
  if night.ending is :endless(from) and from < night.moves.size < at {
    return scene_at(night, at - (night.moves.size - from))
  }

  night.scenes.get(at)
}

// Each scene is one beat on from the scene before it.
pub spec fn are_consecutive(lobby: Lobby, scenes: [Scene]) -> Bool {
  every at in 1..scenes.size { beat.play(lobby, scenes[at - 1]).after == scenes[at] }
}

// Playing on by the rules gives the night's loop, over and over.
pub proof fn loop_is_played(lobby: Lobby, night: Night, from: Size, played_on: [Scene], at: Int) {
  require has_closed(night, from) and are_consecutive(lobby, night.scenes)
  require 0 <= at < played_on.size
    and played_on[0] == night.scenes[0]
    and are_consecutive(lobby, played_on)
  claim scene_at(night, at) == some(played_on[at])

  if at > 0 { loop_is_played(lobby, night, from, played_on, at - 1) }
  if at > night.moves.size {
    earlier = at - (night.moves.size - from)
    loop_is_played(lobby, night, from, played_on, earlier)
    loop_is_played(lobby, night, from, played_on, earlier - 1)
  }
}
