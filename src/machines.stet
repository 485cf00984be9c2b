// The machines, which move once after each step.
part of world

// Which way a belt that was built to run one way is running now.
pub fn World.running(self, built: Direction) -> Direction {
  if @is_reversed { opposite(built) } else { built }
}

// Where the belt at this spot delivers, if there is one.
fn World.downstream(self, spot: Spot) -> Spot? {
  match @tile(spot) {
    :belt(built) | :tunnel(built) => spot.next(@running(built))
    else => none
  }
}

// A machine never leaves a finger where the hand couldn't pick it up, except on another belt.
fn World.has_room_for_finger(self, spot: Spot) -> Bool {
  @tile(spot) is :floor | :switch(_) | :belt(_) | :tunnel(_)
    and @fingers.at(:ground(spot)) is none
    and @sweeper_at(spot) is none
}

// Where a belt is about to take the hand, if anywhere.
pub fn World.next_ride(self) -> Spot? {
  next = try @downstream(@spot)
  if @terrain(next) == :clear { next } else { none }
}

fn World.run_belts(edit self) {
  // A belt takes the hand one square, just when that square is clear.
  claim if (old self).belt_end(old @spot) is some(next) and (old self).is_clear(next) {
    @spot == next
  } else {
    @spot == old @spot
  }

  claim identical(self, World { ..old self, spot: @spot, fingers: @fingers })
  claim moves_fingers_safely(old self, self)

  // A finger goes one square along its own belt, and only stays if there's no room for it there.
  claim rides_once(old self, self, [])
  claim every i in 0..@fingers.list.size {
    if stayed_on(old self, self, i) is some(spot) and @belt_end(spot) is some(end) {
      not @is_free_for_finger(end)
    }
  }

  if @next_ride() is some(next) { @spot = next }

  // A finger may be waiting for the one ahead of it, so keep going until none of the rest can move.
  var riders = @loose_spots()
  while riders.find_where(spot => @can_ride(spot)) is some(index) {
    invariant moves_fingers_safely(old self, self) and rides_once(old self, self, riders)
    invariant every i in 0..@fingers.list.size {
      if stayed_on(old self, self, i) is some(spot) { riders.has(spot) }
    }

    invariant every spot in riders {
      spot.room == @spot.room and @fingers.at(:ground(spot)) is not none
    }

    invariant every i in 0..riders.size {
      every j in 0..riders.size { i == j or riders[i] != riders[j] }
    }

    from = riders.remove(index)
    if @downstream(from) is some(to) { @fingers.exchange(:ground(from), :ground(to)) }
  }
}

fn World.can_ride(self, spot: Spot) -> Bool {
  @downstream(spot) is some(next) and @has_room_for_finger(next)
}

// Where the loose fingers are in the hand's room. Other rooms stand still.
fn World.loose_spots(self) -> List<Spot> {
  @fingers.list.filter_map(finger => {
    if finger.place is :ground(spot) and spot.room == @spot.room { spot } else { none }
  })
}

pub fn World.sweeper_at(self, spot: Spot) -> Sweeper? {
  @sweepers.first_where(sweeper => sweeper.spot == spot)
}

// A sweeper drives straight on, and shoves what's in its way. If it can't, it turns around.
fn World.run_sweeper(edit self, index: Size) {
  spec was = (old @sweepers)[index]
  spec front = was.spot.next(was.heading)

  // Only this sweeper moves. It takes the hand and a finger that are in front of it one square on.
  claim if (old self).may_drive(was) {
    @sweepers == (old @sweepers).with_item_at(index, Sweeper { ..was, spot: front })
      and @spot == (if old @spot == front { front.next(was.heading) } else { old @spot })
      and @fingers.at(:ground(front)) is none
      and if (old @fingers).at(:ground(front)) is some(kind) {
        @fingers.at(:ground(front.next(was.heading))) == kind
      } else {
        identical(@fingers, old @fingers)
      }
  } else {
    turned = Sweeper { ..was, heading: opposite(was.heading) }
    identical(self, World { ..old self, sweepers: (old @sweepers).with_item_at(index, turned) })
  }

  claim every place: Place {
    if place != :ground(front) and place != :ground(front.next(was.heading)) {
      @fingers.at(place) == (old @fingers).at(place)
    }
  }

  // It only shoves the hand onto clear ground.
  claim @spot == old @spot or (old self).is_clear(@spot)
  claim identical(self, World { ..old self, spot: @spot, fingers: @fingers, sweepers: @sweepers })
  claim moves_fingers_safely(old self, self)

  heading = @sweepers[index].heading
  ahead = @sweepers[index].spot.next(heading)
  beyond = ahead.next(heading)
  if not @can_sweep(ahead, beyond) {
    @sweepers[index].heading = opposite(heading)
    return
  }

  if @spot == ahead { @spot = beyond }
  if @fingers.at(:ground(ahead)) is not none { @fingers.exchange(:ground(ahead), :ground(beyond)) }
  @sweepers[index].spot = ahead
}

fn World.can_sweep(self, ahead: Spot, beyond: Spot) -> Bool {
  @tile(ahead) is :floor | :grating
    and @sweeper_at(ahead) is none
    and (@spot != ahead or @terrain(beyond) == :clear)
    and (@fingers.at(:ground(ahead)) is none or @has_room_for_finger(beyond))
}
