// Points and directions. As in SVG, x runs to the right and y runs down.
import json { Json }

pub data Point { x: Int, y: Int }
pub Point is Json

pub fn Point.plus(self, other: Point) -> Point { Point { x: @x + other.x, y: @y + other.y } }
pub fn Point.times(self, factor: Int) -> Point { Point { x: @x * factor, y: @y * factor } }

// Strokes meet only at these four headings, which is what lets a join be exact. A heading also
// stands for the turn that leads to it from east.
pub table Heading | quarters: Int {
  east            | 0
  south           | 1
  west            | 2
  north           | 3
}

pub fn Heading.turned(self, turn: Heading) -> Heading {
  match (@quarters + turn.quarters) % 4 {
    0 => :east
    1 => :south
    2 => :west
    else => :north
  }
}

// The same turn to the other side.
pub fn Heading.mirrored(self) -> Heading {
  match self {
    :south => :north
    :north => :south
    else => self
  }
}

pub fn Point.mirrored(self) -> Point { Point { x: @x, y: -@y } }

pub fn Point.turned(self, turn: Heading) -> Point {
  match turn {
    :east => self
    :south => Point { x: -@y, y: @x }
    :west => Point { x: -@x, y: -@y }
    :north => Point { x: @y, y: -@x }
  }
}
