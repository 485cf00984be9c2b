// Turning the fingers round with [ and ].
import /test/tty { escape, right }
import /src/factory
import /src/hand { Hand, Kind }
import /src/helpers { one_room, whole_hand }
import /src/walkthrough { arriving_in, solutions }
import /src/window { Window, corridor }

test "] counts as one move, and can earn a best" {
  var window = Window(factory.start())
  window.follow(">> ]")
  expect window.hand_square() == (3, 2) and window.hand() == Hand { south: :stiff }
  expect window.count() == "Moves: 3" and window.app.game.move_count() == 3

  window.follow(solutions[0].trim_prefix(">> ds"))
  expect window.text().contains("2/8 The sorting line") and window.app.game.records.best(0) == 21
  expect window.hand() == Hand { north: :stiff, east: :magnetic }
}

test "] and [ go opposite ways and take no time, and z takes back one press" {
  var window = Window(arriving_in(2))
  arrived = Hand { north: :magnetic, west: :springy, south: :stiff }
  expect window.hand() == arrived
  for (keys, hand, count) in [
    ("]", Hand { north: :springy, east: :magnetic, west: :stiff }, "Moves: 1"),
    ("[[", Hand { east: :stiff, south: :springy, west: :magnetic }, "Moves: 3"),
    ("z", arrived, "Moves: 2"),
  ] {
    window.press(keys)
    expect window.hand() == hand and window.count() == count
    expect window.sweeper_squares() == [(5, 0), (6, 3)]
  }
}

test "] takes an empty socket round too, and leaves the thumb and the floor" {
  var window = Window(arriving_in(4))
  window.follow("> ]")
  expect window.hand_square() == (5, 3) and window.count() == "Moves: 2"
  expect window.hand() == Hand { east: :magnetic, south: :springy, west: :springy, thumb: :stiff }
  expect window.lying_at(5, 3) == :magnetic
}

test "a way through the sorting line that turns the fingers round is a move shorter" {
  var window = Window(factory.start())
  window.follow("{solutions[0]} ad < ] ^^^>__>^>_>^^^^ wa < sf < ] <<v<<^^<<<<")
  expect window.text().contains("3/8 The sweeping hall") and window.app.game.records.best(1) == 34
}

test "[ and ] are refused on grating, as a swap is" {
  var window = Window(factory.start())
  window.follow(">> ds vvv ws df ^>>>>> {each("[", "]")}")
  expect window.hand_square() == (8, 4) and window.count() == "Moves: 14"
  expect window.message() == "You need your fingers to hold on here. Swap them on solid floor."
  expect window.hand() == Hand { north: :stiff, east: :magnetic }
}

test "[ and ] are refused if all four sides hold the same, and still drop a half-chosen swap" {
  kind = each<Kind?>(none, :stiff)
  hand = Hand { north: kind, west: kind, east: kind, south: kind, thumb: :springy }
  var window = Window(one_room(["@."], hand))
  window.press(each("", "e") + each("[", "]"))
  expect window.message() == "That swap would change nothing." and window.count() == "Moves: 0"
  expect window.hand() == hand and window.app.picked is none
}

test "[ and ] warn before they leave the hand unable to move" {
  (key, hand) = each(("]", Hand { south: :stiff }), ("[", Hand { north: :stiff }))
  var window = Window(corridor())
  window.press(each("", "d") + key)
  expect window.text().contains("unable to move") and window.app.game.world == corridor()
  window.press(each("n", escape))
  expect window.text() == Window(corridor()).text()

  window.session.advance(1s)  // A [ does nothing just after an Esc.
  window.press("{key}y")
  expect window.hand() == hand and window.count() == "Moves: 1"
}

test "[ and ] do nothing in a dialog, in a small window or at the ending" {
  (keys, size) = each(
    ("?", (80, 24)),
    ("q", (80, 24)),
    ("m", (80, 24)),
    ("df", (80, 24)),
    ("d", (79, 24)),
    ("q", (79, 24)),
    (right, (80, 24)),
  )
  var window = Window(one_room(["@X"], whole_hand))
  window.press(keys)
  window.resize(size)
  (app, screen) = (window.app, window.text())
  window.press(each("[", "]"))
  expect window.app == app and window.text() == screen
}
