// A revolving door. Its post stands where four cells meet, and its wings lie along the lines
// between cells.
import json { Json }
import ./grid { Cell, Heading, Spin }

// The post at (x, y) is at the north-west corner of the cell at (x, y).
pub data Post { x: Int, y: Int }

// `reach` is a wing's length in cells. A gate's only wing is a long one, because a short one would
// sweep just the cell that its pusher steps into, and so could never change anybody's way.
pub table Shape | label: Str | reach: Int {
  gate          | "Gate"     | 2
  elbow         | "Elbow"    | 1
  bar           | "Bar"      | 1
  tee           | "Tee"      | 1
}

// Every shape has a wing that points the way it's facing.
pub data Door { post: Post, shape: Shape, facing: Heading }

pub Post is Json
pub Shape is Json
pub Door is Json

// How far the cell lies from the post in one direction. The cells that touch the post are 1 on that
// side of it, and 0 on the other.
fn Post.distance(self, cell: Cell, toward: Heading) -> Int {
  match toward {
    :north => @y - cell.y
    :east => cell.x - @x + 1
    :south => cell.y - @y + 1
    :west => @x - cell.x
  }
}

pub fn Door.has_wing(self, side: Heading) -> Bool {
  // Every door has a wing ahead. A bar's other wing is behind, an elbow's is to the right, and a
  // tee's others are to both sides.
  spec ahead = side.dx * @facing.dx + side.dy * @facing.dy
  spec rightward = side.dy * @facing.dx - side.dx * @facing.dy
  claim result == match @shape {
    :gate => ahead == 1
    :bar => rightward == 0
    :elbow => ahead == 1 or rightward == 1
    :tee => ahead != -1
  }

  side == @facing or match @shape {
    :gate => false
    :elbow => side == @facing.right()
    :bar => side == @facing.right().right()
    :tee => side == @facing.right() or side == @facing.left()
  }
}

pub fn Door.wings(self) -> List<Heading> { Heading.all.filter(side => @has_wing(side)) }

pub fn Door.turned(self, spin: Spin) -> Door {
  claim result.post == @post and result.shape == @shape
  claim every side: Heading { result.has_wing(side.turned(spin)) == @has_wing(side) }

  Door { ..self, facing: if @shape == :bar { crosswise(@facing) } else { @facing.turned(spin) } }
}

// A bar has only two positions, so it goes back and forth between two facings. That way, a door
// whose wings are back where they were is equal to what it was.
pub table crosswise(facing: Heading) -> Heading {
  :north => :east
  :east  => :north
  :south => :west
  :west  => :south
}

fn Door.reaches(self, cell: Cell, toward: Heading) -> Bool {
  claim result == @is_alongside(cell, toward)

  1 <= @post.distance(cell, toward) <= @shape.reach
}

// Whether a wing lies across the step from this cell. The middle of the step has to be on the wing.
// It's measured from the post in half cells, which keeps the numbers whole.
pub spec fn Door.lies_across(self, from: Cell, heading: Heading) -> Bool {
  claim if result { @touches(from) }
  claim if result and from.next(heading) returns to { @touches(to) }

  x = 2 * (from.x - @post.x) + 1 + heading.dx
  y = 2 * (from.y - @post.y) + 1 + heading.dy
  length = 2 * @shape.reach
  (@has_wing(:north) and x == 0 and 0 < -y < length)
    or (@has_wing(:east) and y == 0 and 0 < x < length)
    or (@has_wing(:south) and x == 0 and 0 < y < length)
    or (@has_wing(:west) and y == 0 and 0 < -x < length)
}

// A step turns a door clockwise if it passes with the post on the guest's right.
pub spec fn Door.spin_of(self, from: Cell, heading: Heading) -> Spin {
  is_post_on_right = match heading {
    :north => from.x < @post.x
    :east => from.y < @post.y
    :south => from.x >= @post.x
    :west => from.y >= @post.y
  }

  if is_post_on_right { :clockwise } else { :counterclockwise }
}

// The way that a step from this cell would turn the door, or none if the step meets no wing.
pub fn Door.spin_from(self, from: Cell, heading: Heading) -> Spin? {
  claim (result is not none) == @lies_across(from, heading)
  claim if result is some(spin) { spin == @spin_of(from, heading) }

  // The wing swings away from the guest, over the cell that they're stepping into.
  claim if result is some(spin) { @passes_over(from.next(heading), spin) }

  if @post.distance(from, heading) != 0 { return none }
  (left, right) = (heading.left(), heading.right())
  if @has_wing(left) and @reaches(from, left) { return :clockwise }
  if @has_wing(right) and @reaches(from, right) { return :counterclockwise }
  none
}

// Whether the cell is in the corner between where some wing starts and where it ends up.
pub spec fn Door.passes_over(self, cell: Cell, spin: Spin) -> Bool {
  any side: Heading {
    @has_wing(side) and @is_alongside(cell, side) and @is_alongside(cell, side.turned(spin))
  }
}

// Whether the cell's center is less than a wing's length out from the post in this direction.
spec fn Door.is_alongside(self, cell: Cell, side: Heading) -> Bool {
  (x, y) = (2 * (cell.x - @post.x) + 1, 2 * (cell.y - @post.y) + 1)
  0 < x * side.dx + y * side.dy < 2 * @shape.reach
}

// The cells that the door's circle reaches into.
pub fn Door.circle(self) -> List<Cell> {
  claim every cell: Cell { result.has(cell) == @touches(cell) }

  reach = @shape.reach
  var cells = List<Cell>()
  for y in @post.y - reach..@post.y + reach {
    for x in @post.x - reach..@post.x + reach { cells.push(Cell { x, y }) }
  }

  cells
}

// Whether any part of the cell is inside the circle that the wings' tips go round.
pub spec fn Door.touches(self, cell: Cell) -> Bool {
  across = max(cell.x - @post.x, @post.x - cell.x - 1)
  down = max(cell.y - @post.y, @post.y - cell.y - 1)
  across < @shape.reach and down < @shape.reach
}

pub fn Door.covers(self, cell: Cell) -> Bool {
  claim result == @touches(cell)

  reach = @shape.reach
  @post.x - reach <= cell.x < @post.x + reach and @post.y - reach <= cell.y < @post.y + reach
}

// The cells that the wings pass over in a quarter turn.
pub fn Door.sweep(self, spin: Spin) -> List<Cell> {
  claim every cell: Cell { result.has(cell) == @passes_over(cell, spin) }

  @circle().filter(cell => {
    Heading.all.any(
      side => @has_wing(side) and @reaches(cell, side) and @reaches(cell, side.turned(spin))
    )
  })
}

// No two of the doors' circles reach into the same cell.
pub spec fn stand_apart(doors: [Door]) -> Bool {
  every later, door in doors {
    every earlier in 0..later {
      every cell: Cell { not (doors[earlier].touches(cell) and door.touches(cell)) }
    }
  }
}
