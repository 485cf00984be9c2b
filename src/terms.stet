// The terms that the world's claims are written in. The spec functions share only `tile` with the
// rules that they judge, and `Fingers.at`, `Spot.next` and `opposite`, which have their own claims.
// Keep it that way, or one slip would change both.
part of world

// The finger in the socket on this side of the hand.
spec fn World.leg(self, direction: Direction) -> Kind? {
  match direction {
    :north => @fingers.at(:socket(:north))
    :west => @fingers.at(:socket(:west))
    :east => @fingers.at(:socket(:east))
    :south => @fingers.at(:socket(:south))
  }
}

spec fn World.has_stiff_thumb(self) -> Bool { @fingers.at(:socket(:thumb)) == :stiff }

spec fn World.has_sweeper_on(self, spot: Spot) -> Bool {
  any sweeper in @sweepers { sweeper.spot == spot }
}

// The hand, or a loose finger in the hand's room, is on one of this circuit's switches.
spec fn World.is_held(self, circuit: Circuit) -> Bool {
  @tile(@spot) == :switch(circuit) or any finger in @fingers.list {
    finger.place is :ground(spot) and spot.room == @spot.room and @tile(spot) == :switch(circuit)
  }
}

// Ground that any finger can crawl onto just now, and the only kind that a leap can land on.
spec fn World.is_clear(self, spot: Spot) -> Bool {
  not @has_sweeper_on(spot) and match @tile(spot) {
    :floor | :grating | :belt(_) | :switch(_) | :exit => true
    :door(circuit) => @is_held(circuit) or spot == @spot or @fingers.at(:ground(spot)) is not none
    :wall | :pit | :steel | :ladder | :tunnel(_) | :lever => false
  }
}

// The next square in this direction has this tile, and no sweeper.
spec fn World.faces(self, direction: Direction, tile: Tile) -> Bool {
  @tile(@spot.next(direction)) == tile and not @has_sweeper_on(@spot.next(direction))
}

spec fn World.may_crawl(self, direction: Direction) -> Bool {
  @leg(direction) is not none and @is_clear(@spot.next(direction))
}

spec fn World.may_climb(self, direction: Direction) -> Bool {
  (@faces(direction, :steel) and @leg(direction) == :magnetic)
    or (@faces(direction, :ladder) and @leg(direction) is not none and @has_stiff_thumb())
}

spec fn World.may_leap(self, direction: Direction) -> Bool {
  @faces(direction, :pit)
    and @leg(direction) == :springy
    and @is_clear(@spot.next(direction).next(direction))
}

spec fn World.may_pull(self, direction: Direction) -> Bool {
  @faces(direction, :lever) and @leg(direction) is not none and @has_stiff_thumb()
}

pub spec fn World.may_travel(self, direction: Direction) -> Bool {
  @may_crawl(direction) or @may_climb(direction) or @may_leap(direction)
}

spec fn World.content(self, slot: Slot) -> Kind? {
  match slot {
    :socket(socket) => @fingers.at(:socket(socket))
    :floor => @fingers.at(:ground(@spot))
  }
}

spec fn World.may_swap(self, swap: Swap) -> Bool {
  match swap {
    :exchange(first, second) => @may_exchange(first, second)
    :rotate(_) => @may_rotate()
  }
}

spec fn World.may_exchange(self, first: Slot, second: Slot) -> Bool {
  (in_first, in_second) = (@content(first), @content(second))
  not @is_home and in_first != in_second and match @tile(@spot) {
    :floor | :switch(_) => true
    :door(_) => (first != :floor or in_second is none or in_second == :stiff)
      and (second != :floor or in_first is none or in_first == :stiff)
    else => false
  }
}

spec fn World.may_rotate(self) -> Bool {
  not @is_home
    and @tile(@spot) is :floor | :switch(_) | :door(_)
    and not (@leg(:north) == @leg(:east) == @leg(:south) == @leg(:west))
}

spec fn clockwise_from(place: Place) -> Place {
  match place {
    :socket(:north) => :socket(:east)
    :socket(:east) => :socket(:south)
    :socket(:south) => :socket(:west)
    :socket(:west) => :socket(:north)
    :socket(:thumb) | :ground(_) => place
  }
}

// Each side finger is one socket further round, and every other finger is where it was.
spec fn is_rotated(before: World, after: World, rotation: Rotation) -> Bool {
  after.fingers.list.size == before.fingers.list.size and every i in 0..before.fingers.list.size {
    was = before.fingers.list[i].place
    now = after.fingers.list[i].place
    if rotation == :clockwise { now == clockwise_from(was) } else { was == clockwise_from(now) }
  }
}

spec fn World.is_at_arm(self) -> Bool { @spot.room == @rooms.size - 1 and @tile(@spot) == :exit }

spec fn World.has_five_fingers(self) -> Bool {
  every socket: Socket { @fingers.at(:socket(socket)) is not none }
}

spec fn World.may_leave(self) -> Bool {
  @spot.room < @rooms.size - 1
    and @tile(@spot) == :exit
    and Socket.all.count(socket => @fingers.at(:socket(socket)) is not none)
      >= @rooms[@spot.room].fingers_needed
}

// The square that a belt or a tunnel on this one is running toward.
spec fn World.belt_end(self, spot: Spot) -> Spot? {
  match @tile(spot) {
    :belt(built) | :tunnel(built) => spot.next(if @is_reversed { opposite(built) } else { built })
    else => none
  }
}

spec fn World.is_free_for_finger(self, spot: Spot) -> Bool {
  @tile(spot) is :floor | :switch(_) | :belt(_) | :tunnel(_)
    and not @has_sweeper_on(spot)
    and @fingers.at(:ground(spot)) is none
}

// The sweeper has floor or grating in front of it, and there's room beyond for whatever is on that.
spec fn World.may_drive(self, sweeper: Sweeper) -> Bool {
  front = sweeper.spot.next(sweeper.heading)
  @tile(front) is :floor | :grating
    and not @has_sweeper_on(front)
    and (front != @spot or @is_clear(front.next(sweeper.heading)))
    and (@fingers.at(:ground(front)) is none or @is_free_for_finger(front.next(sweeper.heading)))
}

// A finger that has moved was loose in the hand's room, and is still there, on floor, a switch, a
// belt or a tunnel.
spec fn moves_fingers_safely(before: World, after: World) -> Bool {
  after.fingers.list.size == before.fingers.list.size and every i in 0..before.fingers.list.size {
    was = before.fingers.list[i].place
    now = after.fingers.list[i].place
    now == was
      or (was is :ground(from)
        and now is :ground(to)
        and from.room == before.spot.room
        and to.room == before.spot.room
        and before.tile(to) is :floor | :switch(_) | :belt(_) | :tunnel(_))
  }
}

// A finger that has moved went one square along its belt, not into a sweeper, and isn't waiting for
// another ride.
spec fn rides_once(before: World, after: World, waiting: [Spot]) -> Bool {
  after.fingers.list.size == before.fingers.list.size and every i in 0..before.fingers.list.size {
    was = before.fingers.list[i].place
    now = after.fingers.list[i].place
    now == was
      or (was is :ground(from)
        and now is :ground(to)
        and before.belt_end(from) == to
        and not before.has_sweeper_on(to)
        and not waiting.has(to))
  }
}

// The square of the hand's room that this finger has been lying on all along, if any.
spec fn stayed_on(before: World, after: World, index: Int) -> Spot? {
  :ground(spot) = after.fingers.list[index].place else return none
  if spot.room == after.spot.room and before.fingers.list[index].place == :ground(spot) {
    spot
  } else {
    none
  }
}

// The world is just as the latest turn of a machine left it, whether a sweeper's or the belts'.
spec fn is_as_last_turn_left_it(world: World) -> Bool {
  if World.run_sweeper called {
    every World.run_sweeper(left, index) returned _ {
      index != World.run_sweeper.calls.size - 1 or identical(world, left)
    }
  } else {
    every World.run_belts(left) returned _ { identical(world, left) }
  }
}

// Nothing differs but what's in the sockets, and on the square under the hand.
pub spec fn stands_still(before: World, after: World) -> Bool {
  identical(after, World { ..before, fingers: after.fingers }) and every spot: Spot {
    spot == before.spot or after.fingers.at(:ground(spot)) == before.fingers.at(:ground(spot))
  }
}

// A claim can't make a call that edits the world, so these make the call on a copy.
pub fn World.after_step(self, direction: Direction) -> World {
  var after = copy self
  _ = after.step(direction)
  after
}

pub fn World.after_wait(self) -> World {
  var after = copy self
  after.wait()
  after
}

pub fn World.after_swap(self, swap: Swap) -> World {
  var after = copy self
  after.swap(swap)
  after
}
