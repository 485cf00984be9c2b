import ./hand { Hand }
import ./helpers { one_room }
import ./room { Room }
import ./world { Slot }

const from_east = Slot.socket(:east)

test "a safe swap needs no warning" {
  var game = Game.new(one_room([".@."], Hand { east: :stiff }))
  game.swap(:exchange(from_east, :socket(:west)))
  expect game.risky_swap is none and game.world.fingers.hand() == Hand { west: :stiff }
}

test "a swap that would strand the hand waits for a yes" {
  // The finger would be on the floor, in the thumb, or facing a wall, steel or a pit.
  second = each(Slot.floor, :socket(:thumb), :socket(:north), :socket(:west), :socket(:south))
  swap = Swap.exchange(from_east, second)
  var game = Game.new(one_room(["M@.", "#O#", "#.#"], Hand { east: :stiff }))
  game.swap(swap)
  expect game.risky_swap == swap and game.world.fingers.hand() == Hand { east: :stiff }

  game.confirm_swap()
  expect game.risky_swap is none and game.world.finger_in(second) == :stiff
  expect not game.world.can_move()
}

test "a rotation that would strand the hand waits for a yes, and is resumed without one" {
  (swap, hand) = each(
    (Swap.rotate(:clockwise), Hand { south: :stiff }),
    (Swap.rotate(:counterclockwise), Hand { north: :stiff }),
  )
  start = one_room(["@."], Hand { east: :stiff })
  var game = Game.new(start)
  game.swap(swap)
  expect game.risky_swap == swap and game.world == start and game.journal.size == 0

  game.confirm_swap()
  expect game.world.fingers.hand() == hand and game.move_count() == 1
  expect Game.replay(start, game.journal.list()) == game
  expect game.undo() and game.world == start
}

test "giving up the thumb is risky when a ladder is the only way" {
  var game = Game.new(one_room(["@H"], Hand { east: :springy, thumb: :stiff }))
  game.swap(:exchange(:socket(:thumb), :floor))
  expect game.risky_swap is not none
}

test "facing a belt that only brings the hand back is no way to move" {
  var game = Game.new(one_room([">@."], Hand { east: :stiff }))
  game.swap(:exchange(from_east, :socket(:west)))
  expect game.risky_swap is not none
}

test "pulling a lever is no way to move, even if a sweeper would shove the hand meanwhile" {
  room = Room {
    plan: ["#L#", ".@."],
    sweepers: if each(false, true) { [(:east, 0, 1)] } else { [] },
  }

  var game = Game.new(World.new([room], Hand { east: :stiff, thumb: :stiff }))
  game.swap(:exchange(from_east, :socket(:north)))
  expect game.risky_swap is not none

  game.confirm_swap()
  expect game.step(:north) == :pull
}

test "a warning lapses at a no, or at a step" {
  var game = Game.new(one_room(["@.."], Hand { east: :stiff }))
  game.swap(:exchange(from_east, :floor))
  if each(true, false) { game.cancel_swap() } else { _ = game.step(:east) }
  game.confirm_swap()
  expect game.world.fingers.hand() == Hand { east: :stiff }
}

test "undo takes back steps, waits and swaps, and skips what changed nothing" {
  start = one_room(["@>>.."], Hand { east: :stiff })
  var game = Game.new(start)
  game.wait()
  _ = game.step(:north)
  _ = game.step(:east)
  game.wait()
  game.swap(:exchange(from_east, :floor))
  game.confirm_swap()
  for x in [3, 2, 0] { expect game.undo() and game.world.spot.x == x }
  expect game.world == start and not game.undo()
}

// The interface drops a warning before each command, so only a direct call can show this.
test "any other action does just what it would have done with no warning open" {
  var plain = Game.new(one_room([".@.."], Hand { east: :stiff }))
  if each(true, false) { _ = plain.step(:east) }
  var warned = copy plain
  warned.swap(:exchange(from_east, :floor))
  expect warned.risky_swap is not none

  action = each(
    Action.step(:east),
    :step(:north),
    :wait,
    :swap(:exchange(from_east, :socket(:west))),
    :swap(:exchange(:floor, :floor)),
    :swap(:rotate(:clockwise)),
    :undo,
    :restart,
    :choose(0),
    :choose(1),
  )
  plain.repeat(action)
  warned.repeat(action)
  expect warned == plain and warned.risky_swap is none
}

test "a warning lapses at an undo" {
  var game = Game.new(one_room(["@.."], Hand { east: :stiff }))
  _ = game.step(:east)
  game.swap(:exchange(from_east, :floor))
  expect game.undo() and game.risky_swap is none
}

test "a restart goes back to this room's entrance, and can be undone" {
  var game =
    Game.new(World.new([Room { plan: ["@X"] }, Room { plan: ["@m.."] }], Hand { east: :stiff }))
  _ = game.step(:east)
  entered = game.world
  game.restart_room()
  expect game.world == entered

  _ = game.step(:east)
  game.swap(:exchange(from_east, :floor))
  played = game.world
  game.restart_room()
  expect game.world == entered
  expect game.undo() and game.world == played
}

test "a restart that only changes the room's count is a move, and a second one isn't" {
  start = one_room(["@.."], Hand { east: :stiff, west: :stiff })
  var game = Game.new(start)
  _ = game.step(:east)
  _ = game.step(:west)
  expect game.world == start and game.visit.moves == 2

  for _ in 0..each(1, 2) { game.restart_room() }
  expect game.visit.moves == 0 and game.move_count() == 3
  expect game.undo() and game.visit.moves == 2 and game.move_count() == 2
}

test "a room can be finished by a wait" {
  var game =
    Game.new(World.new([Room { plan: ["@>>X"] }, Room { plan: ["@."] }], Hand { east: :stiff }))
  _ = game.step(:east)
  expect game.records.best(0) is none and game.records.rooms[1] is none
  game.wait()
  expect game.records.best(0) == 2 and game.records.rooms[1]?.arrival == game.visit
}
