const here = Place.ground(Spot { room: 0, x: 1, y: 1 })
const next_room = Place.ground(Spot { room: 1, x: 1, y: 1 })

fn two_fingers() -> Fingers {
  Fingers.new([
    Finger { kind: :stiff, place: :socket(:east) },
    Finger { kind: :springy, place: here },
  ])
}

test "a finger is picked up into an empty socket" {
  var fingers = two_fingers()
  fingers.exchange(here, :socket(:thumb))
  expect fingers.hand() == Hand { east: :stiff, thumb: :springy }
  expect fingers.at(here) is none and fingers.fitted_count() == 2
}

test "a fitted finger trades places with a loose one" {
  var fingers = two_fingers()
  fingers.exchange(:socket(:east), here)
  expect fingers.hand() == Hand { east: :springy }
  expect fingers.at(here) == :stiff and fingers.at(next_room) is none
}

test "each socket is its own side of the hand" {
  (socket, hand) = each(
    (Socket.north, Hand { north: :stiff }),
    (Socket.west, Hand { west: :stiff }),
    (Socket.south, Hand { south: :stiff }),
    (Socket.thumb, Hand { thumb: :stiff }),
  )
  var fingers = two_fingers()
  fingers.exchange(:socket(:east), :socket(socket))
  expect fingers.hand() == hand
}

test "a place exchanged with itself stays as it was" {
  var fingers = two_fingers()
  fingers.exchange(here, here)
  expect fingers.list == two_fingers().list
}

test "two fingers can't start in one place" {
  list = [Finger { kind: :stiff, place: here }, Finger { kind: :magnetic, place: here }]
  expect Fingers.new(list) fails SharedPlace {}
}
