// The hotel's twelve puzzles. The player is given just the doors that each solution uses.
import ./door { Door, Post, Shape }
import ./grid { Heading }
import ./lobby { Lobby }

pub data Floor { name: Text, note: Text, lobby: Lobby, solution: List<Door> }

pub fn Floor.stock(self) -> List<Shape> { @solution.map(door => door.shape) }

fn floor(name: Str, note: Str, drawing: Str, take solution: List<Door>) -> Floor {
  Floor { name, note, lobby: lobby.from_drawing(drawing), solution }
}

fn placed(shape: Shape, x: Int, y: Int, facing: Heading) -> Door {
  Door { post: Post { x, y }, shape, facing }
}

pub const all: List<Floor> = [
  floor(
    "After You",
    "Ben will follow Ada anywhere, even into her room. Stand the elbow at the palm's top left corner. It will turn once, for Ada, and then catch on the pot.",
    """
      #########
      #.......#
      >.......1
      #....*..#
      #.......#
      #.......#
      ####2####
      """,
    [placed(:elbow, 5, 3, :west)],
  ),
  floor(
    "The Long Arm",
    "A gate with a palm or a wall in its sweep won't budge, so it turns everybody right.",
    """
      #########
      #.......#
      #....*..#
      >.......#
      #..*....#
      2.......#
      ######1##
      """,
    [placed(:gate, 7, 2, :south), placed(:elbow, 3, 4, :west)],
  ),
  floor(
    "Three's a Crowd",
    "Peel them off one at a time. A door can stand against the wall, which jams it just as a palm does.",
    """
      #####3###
      #.......#
      #.*...*.#
      >.......#
      #.......#
      2.......#
      #######1#
      """,
    [placed(:elbow, 6, 3, :south), placed(:elbow, 5, 6, :north)],
  ),
  floor(
    "Odds and Evens",
    "Whoever a tee turns aside can swing it back on the way out, so it deals guests out like cards.",
    """
      #########
      #.......#
      >.......1
      #.*....*#
      #.......#
      2.......#
      ######3##
      """,
    [placed(:tee, 2, 3, :west), placed(:elbow, 7, 3, :west)],
  ),
  floor(
    "The Hotel Bar",
    "Push one end of a bar, and the other swings round behind you. Ada can leave it lying across Ben's path.",
    """
      #2#######
      #.......#
      >.....*.#
      #...*...#
      #.......#
      1.......#
      #########
      """,
    [placed(:bar, 5, 3, :east)],
  ),
  floor(
    "The Palm Court",
    "Get Ada home first. Then choose Ben or Cleo in the forecast, and see what she's left for them.",
    """
      ########1##
      #.........2
      #.........#
      #.........3
      #.........#
      >.........#
      #..*...*..#
      #..*...*..#
      ###########
      """,
    [placed(:gate, 8, 3, :east), placed(:tee, 3, 6, :west)],
  ),
  floor(
    "Last Orders",
    "Two of the rooms are back the way they came.",
    """
      ##3#######
      #..*..*..#
      >........#
      #........#
      1........#
      #*......*#
      2........#
      ##########
      """,
    [placed(:bar, 2, 6, :north), placed(:elbow, 3, 2, :south)],
  ),
  floor(
    "Excuse Me",
    "A door won't turn while somebody is standing in its sweep, and a gate's sweep is wide.",
    """
      ######1####
      #.........3
      #..*......#
      #.........#
      #.........#
      >.........#
      #..*......#
      #....*....#
      ####2######
      """,
    [placed(:gate, 5, 3, :north), placed(:elbow, 3, 6, :west)],
  ),
  floor(
    "Tees for Four",
    "Split the line in two, and then split each half.",
    """
      ###########
      #.........#
      #.........#
      >.........4
      #...*.*...#
      #.........#
      1.........#
      #.*.....*.#
      ###3#2#####
      """,
    [placed(:tee, 4, 4, :north), placed(:tee, 6, 4, :north), placed(:tee, 3, 7, :east)],
  ),
  floor(
    "One of Each",
    "One wing, two wings and three. Somebody is going the long way round.",
    """
      ###########
      #.........1
      >.........#
      #....*....#
      3.........#
      #*.......*#
      #......*..#
      #.........4
      ######2####
      """,
    [placed(:tee, 5, 3, :west), placed(:elbow, 1, 7, :east), placed(:gate, 6, 6, :north)],
  ),
  floor(
    "The Wedding Party",
    "Ada only wants to go straight across. The other four have to be talked out of it.",
    """
      #2###5#####
      #.*.....*.#
      >.........1
      #.........#
      3.........#
      #...*.*...#
      #.........#
      #...*.*...#
      #########4#
      """,
    [
      placed(:elbow, 8, 2, :south), placed(:elbow, 5, 5, :north), placed(:tee, 7, 5, :north),
      placed(:tee, 7, 7, :east),
    ],
  ),
  floor(
    "Full House",
    "Six guests, six rooms and five doors. The management has every confidence in you.",
    """
      #3###6#####
      #.........#
      #.........5
      >.........#
      #..**.**..#
      #.........#
      #..*...*..#
      2.........#
      ##1######4#
      """,
    [
      placed(:tee, 3, 4, :north), placed(:tee, 6, 4, :north), placed(:elbow, 3, 6, :west),
      placed(:elbow, 5, 8, :north), placed(:elbow, 1, 2, :east),
    ],
  ),
]
