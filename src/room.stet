// A room of the factory, as it's drawn in a plan. Nothing in here changes during a game.
import ./fingers { Finger }
import ./grid { Direction, Spot }
import ./hand { Kind }

// A switch opens the doors of its own circuit, in its own room.
pub type Circuit = a | b

pub type Tile =
  | wall
  | floor
  | grating
  | pit
  | steel
  | ladder
  | belt(Direction)
  | tunnel(Direction)  // a belt under a guard that's too low for the hand
  | lever              // reverses the room's belts
  | switch(Circuit)
  | door(Circuit)
  | exit

pub data Sweeper { spot: Spot, heading: Direction }

pub data Room {
  name: Text = "",
  // What the player is told on arriving. It stays on the screen, so it has to stay true.
  story: Text = "",
  // A nudge toward the solution, for a player who asks.
  hint: Text = "",
  // One row of squares to a line, in the symbols of `tile_for`.
  plan: List<Text>,
  // Fingers that start on a belt, where the plan has no room for a letter: a kind, an x and a y.
  riders: List<(Kind, Int, Int)> = [],
  // Each sweeper's first heading, x and y.
  sweepers: List<(Direction, Int, Int)> = [],
  // How many fitted fingers it takes to leave.
  fingers_needed: Size = 1,
}

// The hand enters at @. The letters m, s and t are loose fingers.
table tile_for(symbol: u8) -> Tile? {
  '#'                             => :wall
  '.' or '@' or 'm' or 's' or 't' => :floor
  ':'                             => :grating
  'O'                             => :pit
  'M'                             => :steel
  'H'                             => :ladder
  '^'                             => :belt(:north)
  '<'                             => :belt(:west)
  '>'                             => :belt(:east)
  'v'                             => :belt(:south)
  '('                             => :tunnel(:west)
  ')'                             => :tunnel(:east)
  'L'                             => :lever
  'a'                             => :switch(:a)
  'b'                             => :switch(:b)
  'A'                             => :door(:a)
  'B'                             => :door(:b)
  'X'                             => :exit
  else                            => none
}

table finger_for(symbol: u8) -> Kind? {
  'm'  => :magnetic
  's'  => :springy
  't'  => :stiff
  else => none
}

// Everything outside the plan is wall.
pub fn Room.tile(self, x: Int, y: Int) -> Tile {
  row = @plan.get(y) else return :wall
  symbol = row.get(x) else return :wall
  tile_for(symbol) else panic("a plan has only known symbols")
}

// `number` is this room's position in the factory.
pub fn Room.entrance(self, number: Size) -> Spot {
  claim result.room == number and @tile(result.x, result.y) == :floor

  for y, row in @plan {
    if row.find('@') is some(x) { return Spot { room: number, x, y } }
  }

  panic("a plan has an entrance")
}

pub fn Room.loose_fingers(self, number: Size) -> List<Finger> {
  var found =
    @riders.map(((kind, x, y)) => Finger { kind, place: :ground(Spot { room: number, x, y }) })
  for y, row in @plan {
    for x, symbol in row.bytes {
      if finger_for(symbol) is some(kind) {
        found.push(Finger { kind, place: :ground(Spot { room: number, x, y }) })
      }
    }
  }

  found
}

pub fn Room.parked_sweepers(self, number: Size) -> List<Sweeper> {
  @sweepers.map(((heading, x, y)) => Sweeper { spot: Spot { room: number, x, y }, heading })
}

test "a plan gives the tiles, the entrance and the fingers" {
  room = Room { plan: ["M:s", "X@"] }
  expect room.tile(0, 0) == :steel and room.tile(2, 0) == :floor
  expect room.tile(2, 1) == :wall and room.tile(-1, 0) == :wall and room.tile(0, 2) == :wall
  expect room.entrance(4) == Spot { room: 4, x: 1, y: 1 }
  expect room.loose_fingers(4)
    == [Finger { kind: :springy, place: :ground(Spot { room: 4, x: 2, y: 0 }) }]
}
