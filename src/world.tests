import ./helpers { all_hands, at, one_room, whole_hand }

test "a crawl or a climb goes one square, and a leap goes two" {
  (plan, kind, move, x) = each(
    ("@:.", hand.Kind.stiff, Move.crawl, 1),
    ("@M.", hand.Kind.magnetic, Move.climb, 1),
    ("@H.", hand.Kind.springy, Move.climb, 1),
    ("@O.", hand.Kind.springy, Move.leap, 2),
  )
  var world = one_room([plan], Hand { east: kind, thumb: :stiff })
  expect world.step(:east) == move and world.spot == at(x, 0)
}

test "a leap lands on clear ground, and nowhere else" {
  var world = one_room(["@O{each(".", ":", ">", "a", "m", "X")}"], Hand { east: :springy })
  expect world.step(:east) == :leap and world.spot == at(2, 0)

  // This hand could climb the steel and the ladder, but not in the middle of a leap.
  hand = Hand { north: :magnetic, east: :springy, thumb: :stiff }
  var stopped = one_room(["@O{each("M", "H", "O", "L", ")", "A", "#", "")}"], hand)
  expect stopped.step(:east) == :blocked(:no_landing) and stopped.spot == at(0, 0)
}

test "any finger gets the hand down from steel" {
  var world = one_room(["@M", "#."], Hand { east: :magnetic, south: :springy })
  expect world.step(:east) == :climb and world.step(:south) == :crawl
}

test "walls and the edge of the room stop the hand" {
  var world = one_room(["@#"], whole_hand)
  expect world.step(each(Direction.all)) == :blocked(:obstacle)
  expect world.spot == at(0, 0) and not world.can_move()
}

test "a hatch opens for enough fingers, and the hand keeps them" {
  rooms = [Room { plan: ["@X"], fingers_needed: 2 }, Room { plan: ["X.@"] }]
  var light = World.new(rooms, Hand { east: :stiff })
  _ = light.step(:east)
  expect light.spot == at(1, 0)

  heavy_hand = Hand { east: :stiff, thumb: :springy }
  var heavy = World.new(rooms, heavy_hand)
  _ = heavy.step(:east)
  expect heavy.spot == Spot { room: 1, x: 2, y: 0 } and heavy.fingers.hand() == heavy_hand
  expect not heavy.is_home
}

test "the arm takes five fingers, and not four" {
  var whole = one_room(["@X"], whole_hand)
  var short = one_room(["@X"], Hand { ..whole_hand, thumb: none })
  _ = whole.step(:east)
  _ = short.step(:east)
  expect whole.is_home and not short.is_home
}

test "a finger that's put down stays there, and can be fetched" {
  var world = one_room(["@."], Hand { east: :stiff, west: :springy, thumb: :magnetic })
  world.swap(:exchange(:socket(:thumb), :floor))
  _ = world.step(:east)
  expect world.fingers.at(:ground(at(0, 0))) == :magnetic and world.finger_in(:floor) is none

  _ = world.step(:west)
  world.swap(:exchange(:floor, :socket(:north)))
  expect world.fingers.hand() == Hand { east: :stiff, west: :springy, north: :magnetic }
}

test "fingers can't be changed while the hand is holding on" {
  var world = one_room([each("@:", "@M", "@H", "@X")], Hand { east: :magnetic, thumb: :stiff })
  _ = world.step(:east)
  expect world.swap(:exchange(:socket(:east), :socket(:west))) fails :unsteady
}

test "a swap of like for like is refused" {
  var world = one_room(["@."], Hand { east: :stiff, west: :stiff })
  expect world.swap(:exchange(:socket(:east), :socket(:west))) fails :no_change
  expect world.swap(:exchange(:socket(:north), :floor)) fails :no_change
}

test "a rotation moves every side one place round, and is refused if they're all the same" {
  for hand in all_hands() {
    Hand { north, west, east, south, thumb } = hand
    for (rotation, expected) in [
      (Rotation.clockwise, Hand { east: north, south: east, west: south, north: west, thumb }),
      (
        Rotation.counterclockwise,
        Hand { west: north, south: west, east: south, north: east, thumb },
      ),
    ] {
      var world = one_room(["@"], hand)
      if north == east and east == south and south == west {
        expect world.swap(:rotate(rotation)) fails :no_change
      } else {
        world.swap(:rotate(rotation))
      }

      expect world.fingers.hand() == expected
    }
  }
}

test "a rotation works on floor, on a switch and in a doorway, and leaves the floor alone" {
  var world = one_room(["@maA"], Hand { east: :springy })
  walk(edit world, :east, each(1, 2, 3))
  before = world
  world.swap(:rotate(:clockwise))
  expect world.fingers.hand() == Hand { south: :springy }
  expect world.fingers.at(:ground(at(1, 0))) == :magnetic
  world.swap(:rotate(:counterclockwise))
  expect world == before
}

test "a rotation is refused while the hand is holding on, even if it would change nothing" {
  hand = each(
    Hand { east: :magnetic, thumb: :stiff },
    Hand { north: :magnetic, west: :magnetic, east: :magnetic, south: :magnetic, thumb: :stiff },
  )
  var world = one_room([each("@:", "@M", "@H", "@>", "@X")], hand)
  walk(edit world, :east, 1)
  expect world.swap(:rotate(each(Rotation.all))) fails :unsteady
}

fn walk(edit world: World, direction: Direction, steps: Int) {
  for _ in 0..steps { expect world.step(direction).travels() }
}

const thumb_and_floor = Swap.exchange(:socket(:thumb), :floor)

test "a door shuts when the hand leaves the switch" {
  var world = one_room(["@a.A."], whole_hand)
  walk(edit world, :east, 1)
  expect world.is_door_open(at(3, 0), :a)
  walk(edit world, :east, 1)
  expect world.step(:east) == :blocked(:shut_door)
}

test "any finger holds a switch, for its own doors only" {
  var world = one_room(["@a.AB"], Hand { east: :stiff, thumb: each(Kind.all) })
  walk(edit world, :east, 1)
  world.swap(thumb_and_floor)
  walk(edit world, :east, 2)
  expect world.step(:east) == :blocked(:shut_door)
}

test "a switch in an earlier room opens nothing" {
  var world = World.new([Room { plan: ["@aX"] }, Room { plan: ["@A"] }], whole_hand)
  walk(edit world, :east, 1)
  world.swap(thumb_and_floor)
  walk(edit world, :east, 1)
  expect world.spot.room == 1 and world.move(:east) == :blocked(:shut_door)
}

test "a doorstop lets the hand take every finger through" {
  var world = one_room(["@a.AX"], whole_hand)
  south_and_floor = Swap.exchange(:socket(:south), :floor)
  walk(edit world, :east, 1)
  world.swap(south_and_floor)
  walk(edit world, :east, 2)
  world.swap(thumb_and_floor)
  walk(edit world, :west, 2)
  world.swap(south_and_floor)
  walk(edit world, :east, 2)
  world.swap(thumb_and_floor)
  walk(edit world, :east, 1)
  expect world.is_home
}

test "only a stiff finger can be left in a doorway" {
  var world = one_room(["@aA"], Hand { east: :stiff, thumb: each(Kind.magnetic, Kind.springy) })
  walk(edit world, :east, 2)
  swap = each(thumb_and_floor, Swap.exchange(:floor, :socket(:thumb)))
  expect world.swap(swap) fails :weak_doorstop
  world.swap(:exchange(:socket(:thumb), :socket(:west)))
}
