// What a hand can do with the fingers that it has. Nothing here can see the rest of the game, so a
// move can only depend on the sockets and on the ground in front of them.
import ./grid { Direction }

pub type Kind = magnetic | springy | stiff
pub type Socket = north | west | east | south | thumb

pub data Hand {
  north: Kind? = none,
  west: Kind? = none,
  east: Kind? = none,
  south: Kind? = none,
  thumb: Kind? = none,
}

// A square, as the hand finds it just now.
pub type Terrain = clear | steel | ladder | pit | lever | shut_door | obstacle

pub type Move = crawl | climb | leap | pull | blocked(Reason)

pub type Reason =
  | no_finger
  | needs_magnet
  | needs_spring
  | needs_grip
  | no_landing
  | shut_door
  | obstacle

pub fn Hand.at(self, socket: Socket) -> Kind? {
  match socket {
    :north => @north
    :west => @west
    :east => @east
    :south => @south
    :thumb => @thumb
  }
}

// The finger that pulls the hand in this direction. The thumb isn't a leg.
pub fn Hand.leg(self, direction: Direction) -> Kind? {
  match direction {
    :north => @north
    :west => @west
    :east => @east
    :south => @south
  }
}

// A grip is a finger closing against the thumb, and only a stiff thumb pushes back.
pub fn Hand.can_grip(self, direction: Direction) -> Bool {
  @thumb == :stiff and @leg(direction) is not none
}

// `ahead` is the next square in that direction, and `beyond` is the one after it.
pub fn Hand.move(self, direction: Direction, ahead: Terrain, beyond: Terrain) -> Move {
  // An empty socket does nothing, and any finger crawls over clear ground.
  claim (result == :blocked(:no_finger)) == (@leg(direction) is none)
  claim (result == :crawl) == (ahead == :clear and @leg(direction) is not none)

  // Steel takes a magnet, a ladder or a lever takes a grip, and a pit takes a spring.
  claim (result == :climb)
    == ((ahead == :steel and @leg(direction) == :magnetic)
      or (ahead == :ladder and @thumb == :stiff and @leg(direction) is not none))
  claim (result == :pull) == (ahead == :lever and @thumb == :stiff and @leg(direction) is not none)
  claim (result == :leap) == (ahead == :pit and beyond == :clear and @leg(direction) == :springy)

  leg = @leg(direction) else return :blocked(:no_finger)
  match ahead {
    :clear => :crawl
    :steel => if leg == :magnetic { :climb } else { :blocked(:needs_magnet) }
    :ladder => if @can_grip(direction) { :climb } else { :blocked(:needs_grip) }
    :lever => if @can_grip(direction) { :pull } else { :blocked(:needs_grip) }
    :pit if leg != :springy => :blocked(:needs_spring)
    :pit => if beyond == :clear { :leap } else { :blocked(:no_landing) }
    :shut_door => :blocked(:shut_door)
    :obstacle => :blocked(:obstacle)
  }
}

// Whether the move takes the hand to another square.
pub fn Move.travels(self) -> Bool {
  match self {
    :crawl | :climb | :leap => true
    :pull | :blocked(_) => false
  }
}
