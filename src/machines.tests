import ./helpers { at, one_room, whole_hand }
import ./walkthrough

fn with_riders(take plan: List<Text>, take riders: List<(Kind, Int, Int)>) -> World {
  World.new([Room { plan, riders }], whole_hand)
}

test "a belt carries the hand one square after each step, with no need of a finger" {
  var world = one_room(["@vM", "#v#", "#.#"], Hand { east: :stiff })
  _ = world.step(:east)
  expect world.spot == at(1, 1)
  world.wait()
  expect world.spot == at(1, 2)
  world.wait()
  expect world.spot == at(1, 2)
}

test "the hand can't crawl up a belt" {
  var world = one_room(["@<."], whole_hand)
  expect world.step(:east) == :crawl and world.spot == at(0, 0)
}

test "a belt doesn't carry the hand anywhere that it couldn't crawl" {
  var world = one_room([each("@>#", "@>O", "@>M", "@>H", "@>)", "@>L", "@>")], whole_hand)
  _ = world.step(:east)
  expect world.spot == at(1, 0)
}

test "a belt can deliver the hand to its arm" {
  var world = one_room(["@>X"], whole_hand)
  _ = world.step(:east)
  expect world.is_home
}

test "a blocked move and a swap don't move the belts" {
  var world = with_riders(["@#>>."], [(:springy, 2, 0)])
  _ = world.step(:east)
  world.swap(:exchange(:socket(:east), :socket(:west)))
  expect world.loose_spots() == [at(2, 0)]
}

test "fingers in a line move together through a tunnel, and queue at the end" {
  front = (Kind.springy, 2, 0)
  back = (Kind.magnetic, 1, 0)
  var world = with_riders(["@>>)."], if each(true, false) { [front, back] } else { [back, front] })
  world.wait()
  expect world.fingers.at(:ground(at(2, 0))) == :magnetic
  expect world.fingers.at(:ground(at(3, 0))) == :springy

  for _ in 0..5 { world.wait() }
  expect world.fingers.at(:ground(at(3, 0))) == :magnetic
  expect world.fingers.at(:ground(at(4, 0))) == :springy
}

test "where two belts meet, one finger waits for the other" {
  var world = with_riders(["@>v<", "##.#"], [(:springy, 1, 0), (:magnetic, 3, 0)])
  world.wait()
  expect world.loose_spots() == [at(2, 0), at(3, 0)]
}

test "a belt doesn't drop a finger out of reach" {
  var world = with_riders([each("@>O", "@>:", "@>#", "@>X")], [(:springy, 1, 0)])
  world.wait()
  expect world.loose_spots() == [at(1, 0)]
}

test "a lever turns the belts around, and then back" {
  var world = with_riders(["L@>>>."], [(:springy, 3, 0)])
  expect world.step(:west) == :pull and world.spot == at(1, 0)
  expect world.loose_spots() == [at(2, 0)]
  _ = world.step(:west)
  expect world.loose_spots() == [at(3, 0)]
}

test "a lever and a step affect only their own room" {
  second = Room { plan: ["@>>>."], riders: [(:springy, 2, 0)] }
  var world = World.new([Room { plan: ["L@X"] }, second], whole_hand)
  _ = world.step(:west)
  _ = world.step(:east)
  expect not world.is_reversed and world.loose_spots() == [Spot { room: 1, x: 2, y: 0 }]
}

fn with_sweeper(take plan: List<Text>, x: Int) -> World {
  World.new([Room { plan, sweepers: [(:east, x, 0)] }], whole_hand)
}

test "a sweeper patrols floor and grating, and takes a step to turn" {
  var world = with_sweeper([each(".:.#", ".:.>", ".:.O", ".:.X"), "@"], 0), path = List<Int>()
  for _ in 0..7 {
    world.wait()
    path.push(world.sweepers[0].spot.x)
  }

  expect path == [1, 2, 2, 1, 0, 0, 1]
}

test "a sweeper shoves the hand until it can go no further" {
  var world = with_sweeper([each(".@:#", ".@:O", ".@:M")], 0)
  world.wait()
  expect world.spot == at(2, 0) and world.sweepers == [Sweeper { spot: at(1, 0), heading: :east }]
  world.wait()
  expect world.spot == at(2, 0) and world.sweepers == [Sweeper { spot: at(1, 0), heading: :west }]
  expect world.fingers.hand() == whole_hand
}

test "a sweeper pushes a loose finger onto a belt" {
  var world = with_sweeper([".m).", "@"], 0)
  world.wait()
  expect world.loose_spots() == [at(2, 0)]
  world.wait()
  expect world.loose_spots() == [at(3, 0)]
}

test "a sweeper doesn't push one finger onto another" {
  var world = with_sweeper([".ms.", "@"], 0)
  world.wait()
  expect world.loose_spots() == [at(1, 0), at(2, 0)] and world.sweepers[0].heading == :west
}

test "the hand and the finger under it are shoved together or not at all" {
  (plan, x) = each((".@.", 2), (".@:", 1))
  var world = with_sweeper([plan], 0)
  world.swap(:exchange(:socket(:thumb), :floor))
  world.wait()
  expect world.spot == at(x, 0) and world.loose_spots() == [at(x, 0)]
}

test "the hand can't crawl into a sweeper, or leap onto one" {
  expect with_sweeper(["@."], 1).move(:east) == :blocked(:obstacle)
  expect with_sweeper([".O@"], 0).move(:west) == :blocked(:no_landing)
}

test "two sweepers that meet turn around" {
  room = Room { plan: ["..", "@"], sweepers: [(:east, 0, 0), (:west, 1, 0)] }
  var world = World.new([room], whole_hand)
  world.wait()
  expect world.sweepers.map(sweeper => sweeper.heading) == [Direction.west, Direction.east]
}

test "a belt carries the hand one square at a time in a room that has a sweeper too" {
  var world = with_sweeper([".@>>."], 0)
  world.wait()
  expect world.spot == at(2, 0) and world.sweepers == [Sweeper { spot: at(1, 0), heading: :east }]
  world.wait()
  expect world.spot == at(3, 0) and world.sweepers == [Sweeper { spot: at(1, 0), heading: :west }]
}

test "the ride out of the sweeping hall takes three waits" {
  var world = walkthrough.arriving_in(2)
  walkthrough.play(edit world, walkthrough.solutions[2].trim_suffix("v___"))
  expect world.spot == Spot { room: 2, x: 4, y: 1 }
  _ = world.step(:south)
  for x in [3, 2, 1] {
    expect world.spot == Spot { room: 2, x, y: 2 }
    world.wait()
  }

  expect world.room().name == "The gantry"
}

test "a ring of belts that's full of fingers stands still" {
  var world = with_riders(["@><"], [(:springy, 1, 0), (:magnetic, 2, 0)])
  world.wait()
  expect world.fingers.at(:ground(at(1, 0))) == :springy
}
