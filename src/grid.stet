// Directions and squares. The hand never turns, so its sides are the map's sides.

pub table Direction | dx: Int | dy: Int {
  north             | 0       | -1
  west              | -1      | 0
  east              | 1       | 0
  south             | 0       | 1
}

pub table opposite(direction: Direction) -> Direction {
  :north => :south
  :west  => :east
  :east  => :west
  :south => :north
}

pub proof fn opposite_turns_around(direction: Direction) {
  claim opposite(direction).dx == -direction.dx and opposite(direction).dy == -direction.dy
}

// A square of the factory. Rooms don't touch, so a square's neighbors are in its own room.
pub data Spot { room: Size, x: Int, y: Int }

pub fn Spot.next(self, direction: Direction) -> Spot {
  // North is up the screen, and west is to the left.
  claim result.room == @room
  claim match direction {
    :north => result.x == @x and result.y == @y - 1
    :west => result.x == @x - 1 and result.y == @y
    :east => result.x == @x + 1 and result.y == @y
    :south => result.x == @x and result.y == @y + 1
  }

  Spot { room: @room, x: @x + direction.dx, y: @y + direction.dy }
}

test "a step and its opposite cancel out" {
  start = Spot { room: 1, x: 2, y: 3 }
  direction = each(Direction.all)
  expect start.next(direction) != start
  expect start.next(direction).next(opposite(direction)) == start
}

expect Spot { room: 0, x: 2, y: 3 }.next(:north) == Spot { room: 0, x: 2, y: 2 }
expect Spot { room: 0, x: 2, y: 3 }.next(:east) == Spot { room: 0, x: 3, y: 3 }
