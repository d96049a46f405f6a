// A revolving door. Its post stands where four cells meet, and its wings lie along the lines
// between those cells, so a wing that turns a quarter passes over exactly one of them.
import ./grid { Cell, Heading, Spin }

// The post at (x, y) is at the north-west corner of the cell at (x, y).
pub data Post { x: Int, y: Int }

pub table Shape | label: Str {
  flap          | "Flap"
  elbow         | "Elbow"
  bar           | "Bar"
  tee           | "Tee"
}

// Every shape has a wing that points the way it's facing.
pub data Door { post: Post, shape: Shape, facing: Heading }

// The cell that lies clockwise of a wing on this side of the post.
pub table Post.cell_after(self, side: Heading) -> Cell {
  _ | :north => Cell { x: @x, y: @y - 1 }
  _ | :east  => Cell { x: @x, y: @y }
  _ | :south => Cell { x: @x - 1, y: @y }
  _ | :west  => Cell { x: @x - 1, y: @y - 1 }
}

// The cell that a wing on this side passes over as it turns.
pub fn Post.swept_by(self, side: Heading, spin: Spin) -> Cell {
  // The cell's center is halfway between where the wing's tip starts and where it ends.
  claim 2 * result.x + 1 == 2 * @x + side.dx + side.turned(spin).dx
  claim 2 * result.y + 1 == 2 * @y + side.dy + side.turned(spin).dy

  @cell_after(if spin == :clockwise { side } else { side.left() })
}

pub fn Door.has_wing(self, side: Heading) -> Bool {
  side == @facing or match @shape {
    :flap => false
    :elbow => side == @facing.right()
    :bar => side == @facing.right().right()
    :tee => side == @facing.right() or side == @facing.left()
  }
}

pub fn Door.wings(self) -> List<Heading> { Heading.all.filter(side => @has_wing(side)) }

pub fn Door.turned(self, spin: Spin) -> Door {
  claim result.post == @post and result.shape == @shape
  claim every side: Heading { result.has_wing(side.turned(spin)) == @has_wing(side) }

  Door { ..self, facing: @facing.turned(spin) }
}

// Whether a wing lies across the step from this cell. Points are doubled to keep them whole, and
// the middle of the step has to be the middle of the wing.
pub spec fn Door.lies_across(self, from: Cell, heading: Heading) -> Bool {
  any side: Heading {
    @has_wing(side)
      and 2 * from.x + 1 + heading.dx == 2 * @post.x + side.dx
      and 2 * from.y + 1 + heading.dy == 2 * @post.y + side.dy
  }
}

// The way that a step from this cell would turn the door, or none if the step meets no wing.
pub fn Door.spin_from(self, from: Cell, heading: Heading) -> Spin? {
  claim (result is not none) == @lies_across(from, heading)

  // The wing swings away from the guest, over the cell that they're stepping into.
  claim if result is some(spin) {
    any side: Heading {
      @has_wing(side)
        and side.turned(spin) == heading
        and @post.swept_by(side, spin) == from.next(heading)
    }
  }

  to = from.next(heading)
  (left, right) = (heading.left(), heading.right())
  if @has_wing(left) and @post.swept_by(left, :clockwise) == to { return :clockwise }
  if @has_wing(right) and @post.swept_by(right, :counterclockwise) == to {
    return :counterclockwise
  }

  none
}

// The cells that the wings pass over in a quarter turn.
pub fn Door.sweep(self, spin: Spin) -> List<Cell> {
  claim every side: Heading {
    if @has_wing(side) { result.has(@post.swept_by(side, spin)) }
  }

  claim every cell in result {
    any side: Heading { @has_wing(side) and cell == @post.swept_by(side, spin) }
  }

  @wings().map(side => @post.swept_by(side, spin))
}
