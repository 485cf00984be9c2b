// The count of moves, the bests, and the ending that adds them up.
import /test/tty { right, up }
import /src/factory
import /src/helpers { one_room, whole_hand }
import /src/room { Room }
import /src/walkthrough { solutions }
import /src/window { Window }
import /src/world { World }

test "the screen counts the moves in this room, and undo puts the count back" {
  var window = Window(factory.start())
  expect window.count() == "Moves: 0"
  window.follow(">> ds v ^ _ w")  // The last step is blocked, and the wait changes nothing.
  expect window.count() == "Moves: 4"
  window.press("z")
  expect window.count() == "Moves: 3"
  window.press("r")
  expect window.count() == "Moves: 0"
  window.press("z")
  expect window.count() == "Moves: 3"

  window.press("r")
  window.follow(solutions[0])
  expect window.count() == "Moves: 0" and window.text().contains("The sorting line")
}

test "a best includes the finishing move, outlasts an undo, and only goes down" {
  var window = Window(World.new([Room { plan: [".@X"] }, Room { plan: ["@."] }], whole_hand))
  window.follow("<>> z")
  expect window.count() == "Moves: 2 (best 3)"
  window.follow("<>> z")
  expect window.count() == "Moves: 4 (best 3)"
  window.follow("r > z")
  expect window.count() == "Moves: 0 (best 1)"
}

test "the ending counts the moves, and takes no more" {
  world = one_room([".@.X"], whole_hand)
  won = Window(world).screen_after([right, "z", "wf", "wf", right, right])
  expect won.contains("back to work in 4 moves.")
  expect Window(world).screen_after(["wf", "wf", right, right, each("r", "wf", " ", up)]) == won
}

test "the ending adds up the bests, which leave out what came before a restart" {
  var window = Window(factory.start())
  window.follow("> r {solutions.join("")}")
  expect window.text().contains("You got back to work in 340 moves.")
  expect window.text().contains("Your best rooms add up to 338 moves.")
  expect window.text().contains("q quit")
}
