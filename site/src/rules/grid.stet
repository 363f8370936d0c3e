// Squares and directions. North is the back wall, and the square (0, 0) is its left corner.

pub table Direction | dx: Int | dy: Int | word: Str {
  north             | 0       | -1      | "up"
  east              | 1       | 0       | "right"
  south             | 0       | 1       | "down"
  west              | -1      | 0       | "left"
}

pub type Hand = left | right

pub fn Direction.opposite(self) -> Direction {
  match self {
    :north => :south
    :east => :west
    :south => :north
    :west => :east
  }
}

// The direction that's on this hand of someone who faces `self`.
pub fn Direction.turned(self, hand: Hand) -> Direction {
  claim (result.dx, result.dy) == if hand == :right { (-@dy, @dx) } else { (@dy, -@dx) }

  clockwise: Direction = match self {
    :north => :east
    :east => :south
    :south => :west
    :west => :north
  }

  if hand == :right { clockwise } else { clockwise.opposite() }
}

pub data Square { x: Int, y: Int }

pub fn Square.new(x: Int, y: Int) -> Square { Square { x, y } }

// Such as "B3", for the second column and the third row.
pub fn Square.label(self) -> Text { "{Char(u8(65 + @x))}{@y + 1}" }

pub fn Square.next(self, direction: Direction) -> Square {
  Square(@x + direction.dx, @y + direction.dy)
}

// Whether a straight line from here, in this direction, comes to `other`.
pub fn Square.leads_to(self, other: Square, direction: Direction) -> Bool {
  match direction {
    :north => other.x == @x and other.y < @y
    :east => other.y == @y and other.x > @x
    :south => other.x == @x and other.y > @y
    :west => other.y == @y and other.x < @x
  }
}

// This is none unless `other` is another square in the same row or column.
pub fn Square.direction_to(self, other: Square) -> Direction? {
  Direction.all.first_where(direction => @leads_to(other, direction))
}
