// Where to draw each guest.
import ../rules/grid { Heading }
import ../rules/lobby { Lobby }
import ../rules/scene { Scene }
import ./layout { Point, center }

// `stride` swings from -1 to 1 as a guest walks.
pub data Pose { x: F64, y: F64, degrees: F64, scale: F64 = 1.0, stride: F64 = 0.0 }

pub fn at_rest(lobby: Lobby, scene: Scene, who: Size) -> Pose {
  guest = scene.guests[who]
  alike_ahead = scene.guests[..who].count(other => other == guest)
  match guest {
    :walking(cell, heading) => standing(center(cell), heading)

    // The head of the line waits on the carpet, and the rest shuffle up the coach.
    :on_coach if alike_ahead == 0 => standing(center(lobby.entrance()), :east)
    :on_coach => Pose { ..standing(layout.seat(lobby, alike_ahead - 1), :east), scale: 0.8 }

    // Guests who share a room squeeze up side by side.
    :in_room(room) => {
      sharing = scene.guests.count(other => other == guest)
      Point { x, y } = center(lobby.rooms[room])
      shift = (2 * alike_ahead + 1 - sharing) * 36 / sharing
      Pose { ..standing(Point { x: x + shift, y: y + 24 }, :south), scale: 0.7 }
    }
  }
}

fn standing(point: Point, heading: Heading) -> Pose {
  Pose { x: F64(point.x), y: F64(point.y), degrees: F64(90 * (Int(heading) - 1)) }
}
