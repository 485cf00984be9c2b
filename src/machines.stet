// The machines, which move once after each step.
part of world

// Which way a belt that was built to run one way is running now.
pub fn World.running(self, built: Direction) -> Direction {
  if @is_reversed { opposite(built) } else { built }
}

// Where the belt at this spot delivers, if there is one.
fn World.downstream(self, spot: Spot) -> Spot? {
  match @tile(spot) {
    :belt(built) | :tunnel(built) => spot.next(@running(built))
    else => none
  }
}

// A machine never leaves a finger where the hand couldn't pick it up, except on another belt.
fn World.has_room_for_finger(self, spot: Spot) -> Bool {
  @tile(spot) is :floor | :belt(_) | :tunnel(_) and @fingers.at(:ground(spot)) is none
}

fn World.run_belts(edit self) {
  if @downstream(@spot) is some(next) and @terrain(next) == :clear { @spot = next }

  // A finger may be waiting for the one ahead of it, so keep going until none of the rest can move.
  var riders = @loose_spots()
  while riders.find_where(spot => @can_ride(spot)) is some(index) {
    from = riders.remove(index)
    if @downstream(from) is some(to) { @fingers.exchange(:ground(from), :ground(to)) }
  }
}

fn World.can_ride(self, spot: Spot) -> Bool {
  @downstream(spot) is some(next) and @has_room_for_finger(next)
}

// Where the loose fingers are in the hand's room. Other rooms stand still.
fn World.loose_spots(self) -> List<Spot> {
  @fingers.list.filter_map(finger => {
    if finger.place is :ground(spot) and spot.room == @spot.room { spot } else { none }
  })
}
