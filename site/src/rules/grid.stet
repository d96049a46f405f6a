// The squares of the floor, and the four ways to face. As on a screen, y grows to the south.
import json { Json }

pub data Cell { x: Int, y: Int }

pub table Heading | dx: Int | dy: Int {
  north           | 0       | -1
  east            | 1       | 0
  south           | 0       | 1
  west            | -1      | 0
}

pub Heading is Json

pub type Spin = clockwise | counterclockwise

pub fn Cell.next(self, heading: Heading) -> Cell { Cell { x: @x + heading.dx, y: @y + heading.dy } }

pub fn Heading.turned(self, spin: Spin) -> Heading {
  // This is a rotation by exactly 90 degrees.
  claim if spin == :clockwise { result.dx == -@dy and result.dy == @dx }
  claim if spin == :counterclockwise { result.dx == @dy and result.dy == -@dx }

  match (self, spin) {
    (:west, :clockwise) | (:east, :counterclockwise) => :north
    (:north, :clockwise) | (:south, :counterclockwise) => :east
    (:east, :clockwise) | (:west, :counterclockwise) => :south
    (:south, :clockwise) | (:north, :counterclockwise) => :west
  }
}

pub fn Heading.right(self) -> Heading {
  claim result.dx == -@dy and result.dy == @dx

  @turned(:clockwise)
}

pub fn Heading.left(self) -> Heading { @turned(:counterclockwise) }
