// Where to draw each guest and door, at any instant of a night.
import math { pi }
import ../rules/grid { Heading, Spin }
import ../rules/lobby { Lobby }
import ../rules/night { Night }
import ../rules/scene { Scene }
import ./layout { Point, center }

// `stride` swings from -1 to 1 as a guest walks. One who's tucked up in a room shows only a hat.
pub data Pose {
  x: F64,
  y: F64,
  degrees: F64,
  scale: F64 = 1.0,
  stride: F64 = 0.0,
  is_tucked_up: Bool = false,
}

// The beat that's being played or has just ended, and how much of it has gone, up to 1.
pub data Playhead { beat: Size, progress: F64 }

pub fn Playhead.at(time: F64) -> Playhead {
  beat = time.ceil()
  Playhead { beat: beat.to_int() else panic("time is finite"), progress: 1.0 - (beat - time) }
}

pub fn Playhead.beats_done(self) -> Size {
  if @progress < 1.0 { @beat - 1 } else { @beat }
}

pub fn pose(lobby: Lobby, night: Night, who: Size, now: Playhead) -> Pose {
  to = at_rest(lobby, night.scenes[now.beat], who)
  if now.progress >= 1.0 { return to }

  before = night.scenes[now.beat - 1]
  from = at_rest(lobby, before, who)
  move = night.moves[now.beat - 1][who]
  if move.is_blocked() and before.guests[who] is :walking(_, heading) {
    return rebounding(from, heading, now.progress)
  }

  // The feet take turns, beat by beat.
  foot = if move == :stay { 0.0 } else if now.beat % 2 == 0 { 1.0 } else { -1.0 }
  Pose {
    x: mix(from.x, to.x, now.progress),
    y: mix(from.y, to.y, now.progress),
    degrees: from.degrees,
    scale: mix(from.scale, to.scale, now.progress),
    stride: foot * (now.progress * pi).sin(),
  }
}

// A blocked guest leans into the obstacle, and then turns right.
fn rebounding(from: Pose, heading: Heading, progress: F64) -> Pose {
  lean = 18.0 * (phase(progress, 0.0, 0.6) * pi).sin()
  Pose {
    ..from,
    x: from.x + lean * F64(heading.dx),
    y: from.y + lean * F64(heading.dy),
    degrees: from.degrees + 90.0 * phase(progress, 0.4, 1.0),
  }
}

// How many degrees a door is from the way that it faces at the end of the beat. It swings just
// ahead of whoever is pushing through, and only rattles if it won't turn.
pub fn swing(night: Night, door: Size, now: Playhead) -> F64 {
  if now.progress >= 1.0 { return 0.0 }
  some(:push(push)) =
    night.moves[now.beat - 1].first_where(move => move.pushes(door)) else return 0.0
  if push.outcome == :turned {
    sign(push.spin) * 90.0 * (phase(now.progress, 0.15, 0.95) - 1.0)
  } else {
    sign(push.spin) * 6.0 * (phase(now.progress, 0.1, 0.6) * pi).sin()
  }
}

fn sign(spin: Spin) -> F64 {
  if spin == :clockwise { 1.0 } else { -1.0 }
}

pub fn mix(from: F64, to: F64, progress: F64) -> F64 { from + (to - from) * progress }

// Goes from 0 to 1 during one part of a beat.
fn phase(progress: F64, start: F64, end: F64) -> F64 {
  ((progress - start) / (end - start)).clamp(0.0, 1.0)
}

pub fn at_rest(lobby: Lobby, scene: Scene, who: Size) -> Pose {
  guest = scene.guests[who]
  alike_ahead = scene.guests[..who].count(other => other == guest)
  match guest {
    :walking(cell, heading) => standing(center(cell), heading)

    // The head of the line waits on the carpet, and the rest shuffle up the coach.
    :on_coach if alike_ahead == 0 => standing(center(lobby.entrance()), :east)
    :on_coach => Pose { ..standing(layout.seat(lobby, alike_ahead - 1), :east), scale: 0.8 }

    // Guests who share a room squeeze up side by side.
    :in_room(room) => {
      sharing = scene.guests.count(other => other == guest)
      Point { x, y } = center(lobby.rooms[room])
      shift = (2 * alike_ahead + 1 - sharing) * 36 / sharing
      Pose { ..standing(Point { x: x + shift, y: y + 24 }, :south), scale: 0.8, is_tucked_up: true }
    }
  }
}

fn standing(point: Point, heading: Heading) -> Pose {
  Pose { x: F64(point.x), y: F64(point.y), degrees: F64(90 * (Int(heading) - 1)) }
}
