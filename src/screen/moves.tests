// The moves that the panel offers, what's said of one that fails, and when the machines move.
import random
import /test/tty { down, escape, left, right, up }
import /src/grid { Direction }
import /src/hand { Hand }
import /src/helpers { crowded_factory, one_room }
import /src/room { Room }
import /src/walkthrough { arriving_in, keys_for, solutions }
import /src/window { Window, corridor, muted, strong }
import /src/world { World }

const pushed_back = "The machines pushed you straight back."

test "a blocked move says why" {
  expect Window(corridor()).screen_after([up]).contains("no finger in the north socket")
  expect Window(corridor()).screen_after(["d", down]).contains("no finger in the south socket")
}

test "each reason for a blocked move has its own explanation" {
  (plan, explanation) = each(
    ("@M", "Only a magnetic finger in the east socket"),
    ("@O.", "Only a springy finger in the east socket"),
    ("@H", "a stiff thumb, and a finger in the east socket"),
    ("@A", "That door is shut."),
    ("@#", "Something is in the way."),
  )
  expect Window(one_room([plan], Hand { east: :stiff })).screen_after([right]).contains(explanation)
  expect Window(one_room(["@OM"], Hand { east: :springy }))
    .screen_after([right])
    .contains("no clear ground")
}

test "in the toll gates, a crawl against the belt is pushed straight back" {
  var window = Window(arriving_in(4))
  window.press("wa")
  expect window.move_line(:west) == ("← pushed straight back", muted)
  expect window.move_line(:east) == ("→ crawl", strong)

  window.press(left)
  expect window.hand_square() == (4, 3) and window.message() == pushed_back
  window.press(escape)
  expect window.message() == window.app.game.world.room().story
}

test "in the sweeping hall, a crawl that's pushed back is still a step, and can be undone" {
  var window = Window(arriving_in(2))
  window.press(down)
  expect window.move_line(:south) == ("↓ pushed straight back", muted)
  expect window.sweeper_squares() == [(6, 0), (6, 4)]

  window.press(down)
  expect window.hand_square() == (1, 6) and window.message() == pushed_back
  expect window.sweeper_squares() == [(7, 0), (6, 5)]
  window.press("z")
  expect window.hand_square() == (1, 6) and window.sweeper_squares() == [(6, 0), (6, 4)]
}

test "in Dispatch, a crawl toward the oncoming sweeper is pushed straight back" {
  var window = Window(arriving_in(6))
  window.press(keys_for("^>>^^"))
  expect window.hand_square() == (3, 1) and window.sweeper_squares() == [(5, 1)]
  expect window.app.game.world.sweepers[0].heading == :west
  expect window.move_line(:east) == ("→ pushed straight back", muted)

  window.press(right)
  expect window.hand_square() == (3, 1) and window.message() == pushed_back
  expect window.sweeper_squares() == [(4, 1)]
  expect window.move_line(:east) == ("→ blocked", muted)
}

// Presses each arrow and Space, and compares what happens with what the panel had said.
fn expect_true_offers(world: World) {
  before = Window(world)
  var has_offer = false
  for direction in Direction.all {
    (line, style) = before.move_line(direction)
    name = line.cut(' ').1 else panic("a line has an arrow and a name")
    var after = Window(world)
    after.press([up, left, right, down][Int(direction)])
    has_left = after.app.game.world.spot != world.spot

    is_offer = name is "crawl" | "climb" | "leap the pit"
    if is_offer { expect has_left }
    has_offer = has_offer or is_offer

    is_pushed_back = world.move(direction) is :crawl | :climb | :leap and not has_left
    expect (name == "pushed straight back") == is_pushed_back
    expect (after.message() == pushed_back) == is_pushed_back
    expect style == if is_offer or name == "pull the lever" { strong } else { muted }
  }

  expect before.screen().contains("╭╮") != has_offer

  var waited = Window(world)
  waited.press(" ")
  expect waited.message() != pushed_back
}

test "all along the walkthrough, a move that's offered takes the hand to another square" {
  set_time_limit(120s)
  room = each(0..solutions.size)
  var world = arriving_in(room)
  for command in walkthrough.commands(room) {
    expect_true_offers(world)
    walkthrough.play(edit world, command)
  }
}

test "among any machines, a move that's offered takes the hand to another square" (seed: u64) {
  set_time_limit(120s)
  var rng = random.new(seed)
  var world = crowded_factory(edit rng)
  for _ in 0..3 {
    if world.is_home { break }
    expect_true_offers(world)
    _ = world.step(Direction.all[rng.below(4)])
  }
}

test "the machines move at a step or a wait, and at no other key" {
  room = Room { plan: ["......", "#@.###"], sweepers: [(:east, 0, 0)] }
  (keys, sweeper_x) = each(
    (right, 1),
    (" ", 1),
    ("{right} ", 2),
    (down, 0),
    ("d", 0),
    ("ea", 0),
    ("dad", 0),
    ("dan", 0),
    ("day", 0),
    ("]y", 0),
    ("[y", 0),
    ("h", 0),
    ("? ?", 0),
    ("q n", 0),
    ("m m", 0),
    ("z", 0),
    ("r", 0),
    (escape, 0),
    ("x\r", 0),
  )
  var window = Window(World.new([room], Hand { east: :stiff, thumb: :springy }))
  window.press(keys)
  expect window.app.game.world.sweepers[0].spot.x == sweeper_x
}
