// A small night for each kind of door, which the handbook plays.
import ./door { Door, Post, Shape }
import ./grid { Cell }
import ./lobby { Lobby }

pub data Lesson { key shape: Shape, wings: Text, text: Text, lobby: Lobby, door: Door }

// The lessons are shown without their walls, so it doesn't matter whose room is whose.
const hall = lobby.from_drawing("""
  #3##4#
  #....#
  >....1
  #....#
  ##2###
  """)

fn lesson(door: Door, palm: Cell, wings: Str, text: Str) -> Lesson {
  Lesson { shape: door.shape, wings, text, lobby: Lobby { ..hall, palms: [palm] }, door }
}

pub const all: List<Lesson> = [
  lesson(
    Door { post: Post { x: 3, y: 3 }, shape: :gate, facing: :north },
    Cell { x: 3, y: 1 },
    "one long wing",
    "It sweeps four squares. With a palm in any of them, it turns everybody aside.",
  ),
  lesson(
    Door { post: Post { x: 3, y: 3 }, shape: :elbow, facing: :west },
    Cell { x: 3, y: 3 },
    "two wings",
    "Beside a palm, it lets one guest through, and then turns the rest aside.",
  ),
  lesson(
    Door { post: Post { x: 3, y: 2 }, shape: :bar, facing: :north },
    Cell { x: 2, y: 1 },
    "two wings",
    "The far end swings backward, so it can catch on a palm that you've already passed.",
  ),
  lesson(
    Door { post: Post { x: 3, y: 3 }, shape: :tee, facing: :west },
    Cell { x: 3, y: 3 },
    "three wings",
    "Each guest whom it turns aside swings it back, so it parts the line in two.",
  ),
]
