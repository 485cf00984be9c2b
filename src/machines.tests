import ./helpers { at, one_room, whole_hand }

fn with_riders(take plan: List<Text>, take riders: List<(Kind, Int, Int)>) -> World {
  World.new([Room { plan, riders }], whole_hand)
}

test "a belt carries the hand one square after each step, with no need of a finger" {
  var world = one_room(["@vM", "#v#", "#.#"], Hand { east: :stiff })
  _ = world.step(:east)
  expect world.spot == at(1, 1)
  world.wait()
  expect world.spot == at(1, 2)
  world.wait()
  expect world.spot == at(1, 2)
}

test "the hand can't crawl up a belt" {
  var world = one_room(["@<."], whole_hand)
  expect world.step(:east) == :crawl and world.spot == at(0, 0)
}

test "a belt doesn't carry the hand anywhere that it couldn't crawl" {
  var world = one_room([each("@>#", "@>O", "@>M", "@>H", "@>)", "@>L", "@>")], whole_hand)
  _ = world.step(:east)
  expect world.spot == at(1, 0)
}

test "a belt can deliver the hand to its arm" {
  var world = one_room(["@>X"], whole_hand)
  _ = world.step(:east)
  expect world.is_home
}

test "a blocked move and a swap don't move the belts" {
  var world = with_riders(["@#>>."], [(:springy, 2, 0)])
  _ = world.step(:east)
  world.swap(Swap { first: :socket(:east), second: :socket(:west) })
  expect world.loose_spots() == [at(2, 0)]
}

test "fingers in a line move together through a tunnel, and queue at the end" {
  front = (Kind.springy, 2, 0)
  back = (Kind.magnetic, 1, 0)
  var world = with_riders(["@>>)."], if each(true, false) { [front, back] } else { [back, front] })
  world.wait()
  expect world.fingers.at(:ground(at(2, 0))) == :magnetic
  expect world.fingers.at(:ground(at(3, 0))) == :springy

  for _ in 0..5 { world.wait() }
  expect world.fingers.at(:ground(at(3, 0))) == :magnetic
  expect world.fingers.at(:ground(at(4, 0))) == :springy
}

test "where two belts meet, one finger waits for the other" {
  var world = with_riders(["@>v<", "##.#"], [(:springy, 1, 0), (:magnetic, 3, 0)])
  world.wait()
  expect world.loose_spots() == [at(2, 0), at(3, 0)]
}

test "a belt doesn't drop a finger out of reach" {
  var world = with_riders([each("@>O", "@>:", "@>#", "@>X")], [(:springy, 1, 0)])
  world.wait()
  expect world.loose_spots() == [at(1, 0)]
}

test "a lever turns the belts around, and then back" {
  var world = with_riders(["L@>>>."], [(:springy, 3, 0)])
  expect world.step(:west) == :pull and world.spot == at(1, 0)
  expect world.loose_spots() == [at(2, 0)]
  _ = world.step(:west)
  expect world.loose_spots() == [at(3, 0)]
}

test "a lever and a step affect only their own room" {
  second = Room { plan: ["@>>>."], riders: [(:springy, 2, 0)] }
  var world = World.new([Room { plan: ["L@X"] }, second], whole_hand)
  _ = world.step(:west)
  _ = world.step(:east)
  expect not world.is_reversed and world.loose_spots() == [Spot { room: 1, x: 2, y: 0 }]
}
