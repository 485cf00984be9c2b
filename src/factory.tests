import ./board
import ./grid { Direction, Spot }
import ./hand { Kind, Socket }
import ./walkthrough { arriving_in, solutions }
import ./world { Slot, Swap }

const toll_gates_number = 4

test "every room fills the board, and uses known symbols" {
  room = rooms[each(0..rooms.size)]
  expect room.plan.size == board.room_rows
  for y, row in room.plan {
    expect row.size == board.room_columns
    for x in 0..row.size { _ = room.tile(x, y) }
  }
}

test "the walkthrough crosses every room and reaches the arm" {
  for number in 0..rooms.size {
    expect arriving_in(number).spot == rooms[number].entrance(number)
  }

  expect solutions.size == rooms.size and arriving_in(rooms.size).is_home
}

// The next two tests show that every player enters each room with the walkthrough's kinds of
// finger. An entrance is solid floor, so they can then arrange them as the walkthrough does.
test "every exit but the toll gates' takes all the fingers that there are" {
  number = each(0..rooms.size)
  world = arriving_in(number)
  available = world.fingers.fitted_count() + rooms[number].loose_fingers(number).size
  expect world.is_steady()
  expect world.fingers_needed()
    == if number == toll_gates_number { available - 2 } else { available }
}

test "every way through the toll gates leaves both springs behind" {
  set_time_limit(120s)
  expect kinds_that_can_leave(arriving_in(toll_gates_number))
    == Set.of([fitted_kinds(arriving_in(toll_gates_number + 1))])
  expect fitted_kinds(arriving_in(toll_gates_number + 1))
    == [Kind.magnetic, Kind.magnetic, Kind.stiff]
}

fn fitted_kinds(world: World) -> List<Kind> {
  Socket.all.filter_map(socket => world.finger_in(:socket(socket))).sorted_by(kind => Int(kind))
}

// Tries everything that a player could do in this room.
fn kinds_that_can_leave(entered: World) -> Set<List<Kind>> {
  var waiting: List<World> = [entered]
  var seen = Set.of([position(entered)])
  var found = Set<List<Kind>>()
  while waiting.pop() is some(world) {
    for next in take successors(world) {
      if next.spot.room != entered.spot.room {
        found.add(fitted_kinds(next))
      } else if not seen.has(position(next)) {
        seen.add(position(next))
        waiting.push(next)
      }
    }
  }

  found
}

// All that can differ in a room with no sweepers or levers. Fingers of one kind are
// interchangeable.
fn position(world: World) -> (Spot, List<(Int, Int, Int, Int)>) {
  require world.sweepers.is_empty() and not world.is_reversed

  places = world.fingers.list.map(finger => match finger.place {
    :socket(socket) => (Int(finger.kind), -1, Int(socket), 0)
    :ground(spot) => (Int(finger.kind), Int(spot.room), spot.x, spot.y)
  })

  (world.spot, places.sorted())
}

fn successors(world: World) -> List<World> {
  var waited = copy world
  waited.wait()
  var found: List<World> = [waited]
  for direction in Direction.all {
    var next = copy world
    if next.step(direction) is not :blocked(_) { found.push(next) }
  }

  // A swap between two legs is the same as three swaps with the thumb.
  for socket in Socket.all {
    for other in [Slot.floor, Slot.socket(:thumb)] {
      var next = copy world
      next.swap(:exchange(:socket(socket), other)) catch _ { continue }
      found.push(next)
    }
  }

  found
}
