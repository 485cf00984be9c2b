// Undo, restart, and the list of rooms.
import /test/tty { escape, right }
import /src/factory
import /src/hand { Hand }
import /src/helpers { one_room, whole_hand }
import /src/walkthrough { arriving_in, solutions }
import /src/window { Window, corridor }

test "z or Backspace undoes a move, and r restarts the room" {
  start = Window(corridor()).screen()
  expect Window(corridor()).screen_after([right, each("z", "\x7f")]) == start
  expect Window(corridor()).screen_after([right, "fa", right, "r"]) == start
  expect Window(corridor()).screen_after(["z"]).contains("nothing to undo")
}

test "the list shows the rooms, a digit goes back to one, and z takes that back" {
  var window = Window(factory.start())
  window.follow("{solutions[..2].join("")} m")
  listed = "1 The scrap bin best 21 2 The sorting line best 35 3 The sweeping hall "
    + "4 not reached 5 not reached 6 not reached 7 not reached 8 not reached"
  expect window.text().contains("Rooms") and window.room_list() == listed
  window.press("5")
  expect window.room_list() == listed

  window.press("2")
  expect window.text().contains("2/8 The sorting line") and not window.text().contains("Rooms")
  expect window.hand_square() == (2, 6) and window.hand() == Hand { north: :stiff, east: :magnetic }
  expect window.lying_at(10, 1) == :springy and window.count() == "Moves: 0 (best 35)"

  window.press("z")
  expect window.text().contains("3/8 The sweeping hall") and window.text().contains("Fingers: 3")
  window.press("z")
  expect window.text().contains("2/8 The sorting line") and window.count() == "Moves: 34 (best 35)"
  window.press("m3")
  expect window.app.game.world == arriving_in(2) and window.count() == "Moves: 0"
}

test "the list takes no other key, and Esc or m closes it, in play and at the ending" {
  var window = Window(one_room(["@.X"], whole_hand))
  window.press(right.repeat(each(1, 2)))
  before = window.text()
  window.press("m")
  (app, listed) = (window.app, window.text())
  window.press(each("0", "2", "9", "q", "z", "r", "h", "?", " ", "df", right, "\r"))
  expect window.app == app and window.text() == listed and not window.session.has_quit()
  window.press(each("m", escape))
  expect window.text() == before
}

test "m drops a half-chosen swap, and does nothing while another dialog is open" {
  expect Window(corridor()).screen_after(["dmm"]) == Window(corridor()).screen()
  dialog = each("?", "q", "da")
  expect Window(corridor()).screen_after([dialog, "m"]) == Window(corridor()).screen_after([dialog])
  expect Window(corridor()).screen().contains("m rooms")
}

test "a choice gives the latest arrival, and r the start of the present visit" {
  (to_7_4, rest) = (">> ds vvv ws df ^>>>>", ">>>^>^^>")
  var window = Window(factory.start())
  window.follow(to_7_4)
  expect window.hand_square() == (7, 4)
  window.follow("wd {rest}")
  expect window.hand().north == :magnetic and window.app.game.records.best(0) == 22

  window.follow("m1 {solutions[0]}")
  expect window.hand().north == :stiff and window.app.game.records.best(0) == 21
  window.press("wa")
  window.press(each("r", "m2"))
  expect window.hand() == Hand { north: :stiff, east: :magnetic }

  window.follow("m1 {to_7_4} wd {rest} m2")
  expect window.hand().north == :magnetic and window.app.game.records.best(0) == 21

  // Undo leads back into the visit before, which still has its own start.
  window.press("z".repeat(23) + "r")
  expect window.hand() == Hand { north: :stiff, east: :magnetic }
}

test "a choice leaves something to undo just when it changes the factory or a count" {
  (keys, moves_after_undo) = each(("", 0), ("> r", 2), ("><", 2), ("> m1", 1))
  var window = Window(one_room(["@.."], whole_hand))
  window.follow("{keys} m1")
  expect window.app.game.move_count() == 0 and not window.text().contains("Rooms")
  window.press("z")
  expect window.app.game.move_count() == moves_after_undo
  expect (window.message() == "There's nothing to undo.") == keys.is_empty()
}

test "z and m work at the ending, and a choice puts the ending's count back" {
  var window = Window(factory.start())
  window.follow("> r {solutions.join("")}")
  expect window.text().contains("z undo m rooms q quit")
  window.press(each("z", "\x7f"))
  expect window.hand_square() == (10, 2) and window.count() == "Moves: 92 (best 93)"

  window.press("m5")
  expect window.text().contains("5/8 The toll gates") and window.text().contains("Fingers: 4")
  expect window.hand_square() == (4, 3) and window.lying_at(5, 3) == :magnetic
  expect window.lying_at(1, 0) is none and window.lying_at(5, 7) is none

  window.follow(solutions[4..].join(""))
  expect window.text().contains("You got back to work in 340 moves.")
  window.follow("m1 {solutions.join("")}")
  expect window.text().contains("You got back to work in 338 moves.")
}
