import ./helpers { at, one_room, whole_hand }

test "a crawl or a climb goes one square, and a leap goes two" {
  (plan, kind, move, x) = each(
    ("@:.", hand.Kind.stiff, Move.crawl, 1),
    ("@M.", hand.Kind.magnetic, Move.climb, 1),
    ("@H.", hand.Kind.springy, Move.climb, 1),
    ("@O.", hand.Kind.springy, Move.leap, 2),
  )
  var world = one_room([plan], Hand { east: kind, thumb: :stiff })
  expect world.step(:east) == move and world.spot == at(x, 0)
}

test "any finger gets the hand down from steel" {
  var world = one_room(["@M", "#."], Hand { east: :magnetic, south: :springy })
  expect world.step(:east) == :climb and world.step(:south) == :crawl
}

test "walls and the edge of the room stop the hand" {
  var world = one_room(["@#"], whole_hand)
  expect world.step(each(Direction.all)) == :blocked(:obstacle)
  expect world.spot == at(0, 0) and not world.can_move()
}

test "a hatch opens for enough fingers, and the hand keeps them" {
  rooms = [Room { plan: ["@X"], fingers_needed: 2 }, Room { plan: ["X.@"] }]
  var light = World.new(rooms, Hand { east: :stiff })
  _ = light.step(:east)
  expect light.spot == at(1, 0)

  heavy_hand = Hand { east: :stiff, thumb: :springy }
  var heavy = World.new(rooms, heavy_hand)
  _ = heavy.step(:east)
  expect heavy.spot == Spot { room: 1, x: 2, y: 0 } and heavy.fingers.hand() == heavy_hand
  expect not heavy.is_home
}

test "the arm takes five fingers, and not four" {
  var whole = one_room(["@X"], whole_hand)
  var short = one_room(["@X"], Hand { ..whole_hand, thumb: none })
  _ = whole.step(:east)
  _ = short.step(:east)
  expect whole.is_home and not short.is_home
}
