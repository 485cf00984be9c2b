// What the player is told about where the hand is.
import /test/tty { right }
import /src/factory
import /src/hand { Hand }
import /src/helpers { one_room }
import /src/walkthrough { arriving_in, solutions }
import /src/window { Window, corridor }
import /src/words
import /src/world { World }

test "each room's story and hint fit on the screen" {
  world = arriving_in(each(0..factory.start().rooms.size))
  var window = Window(world)
  expect window.text().contains(world.room().story)
  window.press("h")
  expect window.text().contains(world.room().hint)
}

test "the hand is told what it's standing on, and isn't called stuck while it can move" {
  (symbol, name) = each(("m", "magnetic"), ("s", "springy"), ("t", "stiff"))
  world = one_room(["@{symbol}::"], Hand { east: :stiff })
  expect Window(world).screen_after([right]).contains("A {name} finger lies here.")
  expect not Window(world).screen_after([right, right]).contains("No finger can move you")
  expect Window(world).screen_after([right, right, right]).contains("No finger can move you")
}

test "a hand that's riding or stuck is told what to press" {
  world = one_room(["@>>:"], Hand { east: :stiff })
  expect Window(world).screen_after([right]).contains("Press Space to ride")
  expect Window(world)
    .screen_after([right, " "])
    .contains("No finger can move you from here. Space waits")
}

test "an exit says how many fingers are missing" {
  expect Window(corridor())
    .screen_after([right, right, right])
    .contains("takes 5 fingers, and you have 1")
}

test "a hand that has found its fifth finger isn't told that it has four" {
  var world = arriving_in(7)
  walkthrough.play(edit world, solutions[7].cut_text(" ^^>>>>>vv<<").0)
  screen = Window(world).text()
  expect screen.contains("Fingers: 5 (need 5)")
  expect not screen.contains("you have four")
}

// Each number that follows "you have" in the message is the number of fitted fingers.
fn expect_true_count(world: World) {
  message = words.situation(world).lower_ascii()
  for count, name in ["no", "one", "two", "three", "four", "five"] {
    if message.contains("you have {name}") or message.contains("you have {count}") {
      expect count == world.fingers.fitted_count()
    }
  }
}

test "a message that counts the hand's fingers is right, at an exit and all along the walkthrough" {
  expect_true_count(one_room(["@X"], Hand { east: :stiff }).after_step(:east))

  room = each(0..solutions.size)
  var world = arriving_in(room)
  for word in solutions[room].words() {
    expect_true_count(world)
    walkthrough.play(edit world, word)
  }
}
