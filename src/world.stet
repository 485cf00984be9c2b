// The factory at one moment, and the rules by which it changes.
part machines, terms

import ./fingers { Finger, Fingers, Place, are_same_fingers }
import ./grid { Direction, Spot, opposite }
import ./hand { Hand, Kind, Move, Socket, Terrain }
import ./room { Circuit, Room, Sweeper, Tile }

// The places that the hand can reach: its sockets, and the square that it's on.
pub type Slot = socket(Socket) | floor

pub type Rotation = clockwise | counterclockwise

// A swap exchanges whatever two slots hold, or moves what each side holds to the next side round.
pub type Swap = exchange(Slot, Slot) | rotate(Rotation)
pub type Refusal = unsteady | no_change | weak_doorstop

pub type World {
  // A copy of the world shares its rooms, which keeps undo cheap.
  pub readonly rooms: Frozen<List<Room>>,
  pub readonly fingers: Fingers,
  // Where the hand is.
  pub readonly spot: Spot,
  // The sweepers in the hand's room.
  pub readonly sweepers: List<Sweeper>,
  // Whether a lever has turned this room's belts around.
  pub readonly is_reversed: Bool = false,
  pub readonly is_home: Bool = false,
}
  // The arm only ever has a whole hand.
  claim if @is_home {
    every socket: Socket { @fingers.at(:socket(socket)) is not none }
  }

  // The hand is never inside a wall, a lever or a tunnel, or over a pit.
  claim @spot.room < @rooms.size and can_hold_hand(@rooms[@spot.room].tile(@spot.x, @spot.y))

  // Only the hand's room has sweepers at work.
  claim every sweeper in @sweepers { sweeper.spot.room == @spot.room }

  // The rooms stay as they were built.
  claim every method { identical(@rooms, old @rooms) }

  // Nothing that happens in the factory loses a finger, adds one or changes its kind.
  claim every method { are_same_fingers((old self).fingers.list, @fingers.list) }

spec fn can_hold_hand(tile: Tile) -> Bool { tile is not (:wall | :lever | :tunnel(_) | :pit) }

// The hand starts in the first room, and its arm is at the last room's exit.
pub fn World.new(take rooms: List<Room>, hand: Hand) -> World {
  require rooms.size > 0

  var list = List<Finger>()
  for socket in Socket.all {
    if hand.at(socket) is some(kind) { list.push(Finger { kind, place: :socket(socket) }) }
  }

  for number, room in rooms { list.extend(room.loose_fingers(number)) }
  fingers = Fingers.new(list) catch _ { panic("a room starts with one finger to a square at most") }
  spot = rooms[0].entrance(0)
  sweepers = rooms[0].parked_sweepers(0)
  World { rooms: Frozen.of(rooms), fingers, spot, sweepers }
}

pub fn World.room(self) -> read Room { @rooms[@spot.room] }

pub fn World.is_in_last_room(self) -> Bool { @spot.room == @rooms.size - 1 }

pub fn World.tile(self, spot: Spot) -> Tile { @rooms[spot.room].tile(spot.x, spot.y) }

// The hand or a loose finger is on this square.
fn World.is_occupied(self, spot: Spot) -> Bool {
  spot == @spot or @fingers.at(:ground(spot)) is not none
}

// A door is open while its switch is held, and can't close on something that's in the doorway.
pub fn World.is_door_open(self, door: Spot, circuit: Circuit) -> Bool {
  claim result == (@is_held(circuit) or door == @spot or @fingers.at(:ground(door)) is not none)

  @is_occupied(door)
    or @tile(@spot) == :switch(circuit)
    or @loose_spots().any(spot => @tile(spot) == :switch(circuit))
}

fn World.terrain(self, spot: Spot) -> Terrain {
  if @sweeper_at(spot) is not none { return :obstacle }

  match @tile(spot) {
    :floor | :grating | :belt(_) | :switch(_) | :exit => :clear
    :door(circuit) => if @is_door_open(spot, circuit) { :clear } else { :shut_door }
    :steel => :steel
    :ladder => :ladder
    :pit => :pit
    :lever => :lever
    :wall | :tunnel(_) => :obstacle
  }
}

// What `step` would do in this direction.
pub fn World.move(self, direction: Direction) -> Move {
  // Each move is offered just when the fitted fingers and the real squares allow it.
  claim (result == :crawl) == @may_crawl(direction)
  claim (result == :climb) == @may_climb(direction)
  claim (result == :leap) == @may_leap(direction)
  claim (result == :pull) == @may_pull(direction)

  ahead = @spot.next(direction)
  @fingers.hand().move(direction, @terrain(ahead), @terrain(ahead.next(direction)))
}

pub fn World.can_move(self) -> Bool {
  // Some crawl, climb or leap ends on another square, once the machines have had their turn.
  claim if every direction: Direction { @after_step(direction) returns _ } {
    result == any direction: Direction {
      @may_travel(direction) and @after_step(direction).spot != @spot
    }
  }

  // Whatever the machines do, a hand that can only pull a lever or wait for a ride can't move.
  claim if result {
    any direction: Direction { @may_travel(direction) }
  }

  Direction.all.any(direction => @move(direction).travels() and not @is_pushed_back(direction))
}

// Whether a belt or a sweeper would put the hand straight back after a crawl, a climb or a leap.
pub fn World.is_pushed_back(self, direction: Direction) -> Bool {
  claim if @after_step(direction) returns after {
    result == (@may_travel(direction) and after.spot == @spot)
  }

  var after = copy self
  after.step(direction).travels() and after.spot == @spot
}

// A move that's blocked isn't a step, and changes nothing.
pub fn World.step(edit self, direction: Direction) -> Move {
  claim result == (old self).move(direction)
  claim if result is :blocked(_) { identical(self, old self) }
  claim @fingers.hand() == (old @fingers).hand()

  // Any other takes the hand where it should, or throws the lever, and the machines then move once.
  claim if result is :crawl | :climb {
    moved = World { ..old self, spot: (old @spot).next(direction) }
    if moved.after_wait() returns after { identical(self, after) }
  }

  claim if result == :leap {
    landed = World { ..old self, spot: (old @spot).next(direction).next(direction) }
    if landed.after_wait() returns after { identical(self, after) }
  }

  claim if result == :pull {
    pulled = World { ..old self, is_reversed: not old @is_reversed }
    if pulled.after_wait() returns after { identical(self, after) }
  }

  move = @move(direction)
  ahead = @spot.next(direction)
  match move {
    :crawl | :climb => @spot = ahead
    :leap => @spot = ahead.next(direction)
    :pull => @is_reversed = not @is_reversed
    :blocked(_) => return move
  }

  @wait()
  move
}

// Lets the machines make the one move that follows each step.
pub fn World.wait(edit self) {
  // No machine takes a fitted finger, or fits a loose one.
  claim @fingers.hand() == (old @fingers).hand()
  claim moves_fingers_safely(old self, self)

  // Within a room, the hand is never carried onto steel or a ladder, or moved with no machine
  // there.
  claim if @spot.room == (old @spot).room and @spot != old @spot {
    @tile(@spot) is :floor | :grating | :belt(_) | :switch(_) | :door(_) | :exit
      and ((old self).belt_end(old @spot) is not none or (old @sweepers).size > 0)
  }

  // Only the hand throws a lever.
  claim if @spot.room == (old @spot).room { @is_reversed == old @is_reversed }

  // The belts have one turn, and then each sweeper has one.
  claim World.run_belts.calls.size == 1
  claim World.run_sweeper.calls.size == (old @sweepers).size
  claim before World.run_sweeper(_, index) {
    World.run_belts called and index == World.run_sweeper.calls.size
  }

  // The exit is checked last, so a machine can deliver the hand to it.
  claim if @is_at_arm() and @has_five_fingers() { @is_home }
  claim World.leave_if_able.calls.size == 1
  claim before World.leave_if_able(_) { World.run_sweeper.calls.size == (old @sweepers).size }

  // Nothing moves any further: each turn starts from just what the one before it left, and the wait
  // ends with the exit's check.
  claim before World.run_belts(world) { identical(world, old self) }
  claim before World.run_sweeper(world, _) { is_as_last_turn_left_it(world) }
  claim before World.leave_if_able(world) { is_as_last_turn_left_it(world) }
  claim every World.leave_if_able(world) returned _ { identical(self, world) }

  @run_belts()
  for index in 0..@sweepers.size {
    invariant is_as_last_turn_left_it(self)
    invariant every World.run_sweeper(_, earlier) returned _ { earlier < index }

    @run_sweeper(index)
  }

  @leave_if_able()
}

pub fn World.fingers_needed(self) -> Size {
  if @is_in_last_room() { Socket.all.size } else { @room().fingers_needed }
}

fn World.leave_if_able(edit self) {
  // The arm takes a whole hand that has reached it, and the game can't be won anywhere else.
  claim @is_home == (old @is_home or ((old self).is_at_arm() and @has_five_fingers()))

  // Fingers that are left behind stay where they are.
  claim identical(@fingers, old @fingers)

  // Any other exit leads, with enough fingers, to the next room as it was built.
  claim if (old self).may_leave() {
    next = (old @spot).room + 1
    @spot == @rooms[next].entrance(next)
      and @sweepers == @rooms[next].parked_sweepers(next)
      and not @is_reversed
  } else {
    identical(self, World { ..old self, is_home: @is_home })
  }

  if @tile(@spot) != :exit or @fingers.fitted_count() < @fingers_needed() { return }

  if @is_in_last_room() {
    @is_home = true
  } else {
    next = @spot.room + 1
    @spot = @rooms[next].entrance(next)
    @sweepers = @rooms[next].parked_sweepers(next)
    @is_reversed = false
  }
}

pub fn World.place(self, slot: Slot) -> Place {
  match slot {
    :socket(socket) => :socket(socket)
    :floor => :ground(@spot)
  }
}

pub fn World.finger_in(self, slot: Slot) -> Kind? {
  claim result == @content(slot)

  @fingers.at(@place(slot))
}

// Anywhere else, the hand needs its fingers to hold on.
pub fn World.is_steady(self) -> Bool {
  not @is_home and @tile(@spot) is :floor | :switch(_) | :door(_)
}

pub fn World.refusal(self, swap: Swap) -> Refusal? {
  // A swap is allowed just when the hand is steady, it changes something, and no door would crush
  // the finger that it puts down.
  claim (result is none) == @may_swap(swap)

  if not @is_steady() { return :unsteady }
  match swap {
    :exchange(first, second) => {
      if @finger_in(first) == @finger_in(second) { return :no_change }
      if @tile(@spot) is :door(_) and @put_down_by(first, second) is some(kind) and kind != :stiff {
        return :weak_doorstop
      }
    }
    :rotate(_) => {
      hand = @fingers.hand()
      if Direction.all.all(side => hand.leg(side) == hand.north) { return :no_change }
    }
  }

  none
}

fn World.put_down_by(self, first: Slot, second: Slot) -> Kind? {
  if first == :floor { return @finger_in(second) }
  if second == :floor { return @finger_in(first) }
  none
}

// The side that the north socket's finger goes to, and the side that its next one comes from.
table sides_beside_north(rotation: Rotation) -> (Socket, Socket) {
  :clockwise        => (:east, :west)
  :counterclockwise => (:west, :east)
}

// A swap takes no time, so nothing else moves.
pub fn World.swap(edit self, swap: Swap) {
  claim fails == ((old self).refusal(swap) is not none)
  claim if fails { identical(self, old self) }
  claim identical(self, World { ..old self, fingers: @fingers })
  claim if succeeds and swap is :exchange(first, second) {
    @finger_in(first) == (old self).finger_in(second)
      and @finger_in(second) == (old self).finger_in(first)
  }

  // Every other finger stays where it is, even on a belt.
  claim every place: Place {
    if swap is :exchange(first, second) and place != @place(first) and place != @place(second) {
      @fingers.at(place) == (old @fingers).at(place)
    }
  }

  // A rotation moves each side finger by one socket, and no other finger.
  claim if succeeds and swap is :rotate(rotation) { is_rotated(old self, self, rotation) }

  // So it never costs the hand a finger or its thumb, and never touches a switch or a doorstop.
  claim if swap is :rotate(_) {
    @fingers.fitted_count() == (old @fingers).fitted_count()
      and @content(:socket(:thumb)) == (old self).content(:socket(:thumb))
      and every spot: Spot {
        @fingers.at(:ground(spot)) == (old @fingers).at(:ground(spot))
      }
  }

  if @refusal(swap) is some(reason) { fail reason }
  match swap {
    :exchange(first, second) => @fingers.exchange(@place(first), @place(second))
    :rotate(rotation) => {
      // Each side in turn takes what the north socket has, and leaves its own there for the next.
      (next, last) = sides_beside_north(rotation)
      @fingers.exchange(:socket(:north), :socket(next))
      @fingers.exchange(:socket(:north), :socket(:south))
      @fingers.exchange(:socket(:north), :socket(last))
    }
  }
}
