// A slow model of the machines, written from README.md and NOTES.md. It reads a plan's symbols for
// itself, and mustn't call the code that moves things, or one slip would change both.
import random
import ./grid { Direction }
import ./helpers { crowded_factory }
import ./room { Room }
import ./walkthrough
import ./world { Swap, World }

type Square = (Int, Int)

// Where everything is. `loose` has each loose finger's room and square, in the world's order.
type Model {
  room: Int,
  hand: Square,
  loose: List<(Int, Square)>,
  // Each sweeper's square, and how far a drive takes it.
  sweepers: List<(Square, Square)>,
  fitted: Int,
  is_reversed: Bool,
  is_home: Bool,
}

table offset(direction: Direction) -> Square {
  :north => (0, -1)
  :west  => (-1, 0)
  :east  => (1, 0)
  :south => (0, 1)
}

fn plus(square: Square, by: Square) -> Square { (square.0 + by.0, square.1 + by.1) }

fn backward(by: Square) -> Square { (-by.0, -by.1) }

fn Model.new(world: World) -> Model {
  loose = world.fingers.list.filter_map(finger => {
    if finger.place is :ground(spot) { (Int(spot.room), (spot.x, spot.y)) } else { none }
  })

  Model {
    room: world.spot.room,
    hand: (world.spot.x, world.spot.y),
    loose,
    sweepers: world.sweepers.map(it => ((it.spot.x, it.spot.y), offset(it.heading))),
    fitted: world.fingers.list.size - loose.size,
    is_reversed: world.is_reversed,
    is_home: world.is_home,
  }
}

fn symbol_at(room: Room, square: Square) -> u8 {
  symbol = room.plan.get(square.1)?.get(square.0) else '#'
  if "@mst".has(symbol) { '.' } else { symbol }
}

fn Model.has_finger(self, square: Square) -> Bool { @loose.has((@room, square)) }

fn Model.has_sweeper(self, square: Square) -> Bool { @sweepers.any(((at, _)) => at == square) }

fn Model.takes_hand(self, room: Room, square: Square) -> Bool {
  symbol = symbol_at(room, square)
  if @has_sweeper(square) { return false }
  if not "AB".has(symbol) { return ".:^<>vabX".has(symbol) }

  switch = symbol.lower_ascii()
  @has_finger(square)
    or symbol_at(room, @hand) == switch
    or @loose.any(((number, at)) => number == @room and symbol_at(room, at) == switch)
}

fn Model.takes_finger(self, room: Room, square: Square) -> Bool {
  ".ab^<>v()".has(symbol_at(room, square)) and not @has_sweeper(square) and not @has_finger(square)
}

fn Model.belt_target(self, room: Room, square: Square) -> Square? {
  built = match symbol_at(room, square) {
    '^' => offset(:north)
    '<' | '(' => offset(:west)
    '>' | ')' => offset(:east)
    'v' => offset(:south)
    else => return none
  }

  plus(square, if @is_reversed { backward(built) } else { built })
}

// Each finger rides once at most. Where two could go, the earlier one goes first.
fn Model.run_belts(edit self, room: Room) {
  if @belt_target(room, @hand) is some(to) and @takes_hand(room, to) { @hand = to }

  var has_ridden = List.filled(@loose.size, false)
  for _ in 0..@loose.size {
    for index in 0..@loose.size {
      (number, from) = @loose[index]
      if has_ridden[index] or number != @room { continue }
      if @belt_target(room, from) is some(to) and @takes_finger(room, to) {
        @loose[index] = (number, to)
        has_ridden[index] = true
        break
      }
    }
  }
}

fn Model.run_sweeper(edit self, room: Room, index: Int) {
  (at, by) = @sweepers[index]
  front = plus(at, by)
  beyond = plus(front, by)
  if not ".:".has(symbol_at(room, front))
      or @has_sweeper(front)
      or (@hand == front and not @takes_hand(room, beyond))
      or (@has_finger(front) and not @takes_finger(room, beyond)) {
    @sweepers[index] = (at, backward(by))
    return
  }

  @sweepers[index] = (front, by)
  if @hand == front { @hand = beyond }
  if @loose.find((@room, front)) is some(finger) { @loose[finger] = (@room, beyond) }
}

fn Model.take_exit(edit self, rooms: [Room]) {
  if symbol_at(rooms[@room], @hand) != 'X' { return }

  if @room == rooms.size - 1 {
    if @fitted == 5 { @is_home = true }
  } else if @fitted >= rooms[@room].fingers_needed {
    @room += 1
    @is_reversed = false
    @sweepers = rooms[@room].sweepers.map(((heading, x, y)) => ((x, y), offset(heading)))
    for y, row in rooms[@room].plan {
      if row.find('@') is some(x) { @hand = (x, y) }
    }
  }
}

fn Model.wait(edit self, rooms: [Room]) {
  room = rooms[@room]
  @run_belts(room)
  for index in 0..@sweepers.size { @run_sweeper(room, index) }
  @take_exit(rooms)
}

// Tries a wait and each step from here. Which move a step makes is taken from the world.
fn expect_same_as_model(world: World) {
  var waited = Model(world)
  waited.wait(world.rooms)
  expect Model(world.after_wait()) == waited

  for direction in Direction.all {
    var stepped = Model(world)
    by = offset(direction)
    move = world.move(direction)
    match move {
      :crawl | :climb => stepped.hand = plus(stepped.hand, by)
      :leap => stepped.hand = plus(plus(stepped.hand, by), by)
      :pull => stepped.is_reversed = not stepped.is_reversed
      :blocked(_) => {}
    }

    if move is not :blocked(_) { stepped.wait(world.rooms) }
    expect Model(world.after_step(direction)) == stepped
  }
}

// Wanders about, now and then putting a finger down or picking one up.
fn wander(start: World, edit rng: random.Rng) {
  var now = copy start
  for _ in 0..20 {
    expect_same_as_model(now)
    match rng.below(6) {
      0 => now.wait()
      1 => now.swap(:exchange(:socket(:thumb), :floor)) catch _ {}
      else => _ = now.step(Direction.all[rng.below(4)])
    }
  }
}

test "in crowded rooms, a step or a wait moves everything just as the model does" (seed: u64) {
  var rng = random.new(seed)
  wander(crowded_factory(edit rng), edit rng)
}

test "along the walkthrough and off it, a step or a wait moves everything just as the model does" {
  room = each(0..walkthrough.solutions.size)
  var world = walkthrough.arriving_in(room), rng = random.new(u64(room))
  for command in walkthrough.commands(room) {
    wander(world, edit rng)
    walkthrough.play(edit world, command)
  }
}
