// What the screen shows, and what each key does.
import random
import /test/tty { escape, right, up }
import ./factory
import ./hand { Hand, Kind }
import ./helpers { one_room, whole_hand }
import ./room { Room }
import ./walkthrough { arriving_in, keys_for, solutions }
import ./window { Window, corridor, key_choices }

test "a refused swap says why" {
  expect Window(corridor()).after(["ws"]).screen().contains("would change nothing")
  doorway = one_room(["@aA."], Hand { east: :stiff, thumb: :springy })
  expect Window(doorway).after([right, right, "ef"]).screen().contains("would crush that finger")
}

test "two keys make a swap, and the moves follow it" {
  expect Window(corridor()).after([right]).screen().contains("A magnetic finger lies here.")
  expect Window(corridor())
    .after([right, "f"])
    .screen()
    .contains("Swap the floor (magnetic finger) with")
  expect Window(corridor()).after([right, "f", "a"]).screen().contains("← crawl")
}

test "Esc or the same key lets go of a slot" {
  expect Window(corridor()).after(["d", each(escape, "d")]).screen() == Window(corridor()).screen()
}

test "a swap is refused on grating" {
  expect Window(corridor()).after([right, right, "d"]).screen().contains("hold on")
}

test "the warning takes a yes or a no, and no other key" {
  warning = Window(corridor()).after(["da"]).screen()
  expect warning.contains("unable to move")
  expect Window(corridor()).after(["da", each(right, "w", "\r")]).screen() == warning
  expect Window(corridor()).after(["da", each("n", escape)]).screen() == Window(corridor()).screen()
  expect Window(corridor()).after(["day"]).screen().contains("← needs a magnet")
}

test "the warning doesn't look ahead to a wait that would clear the way" {
  var window = Window(arriving_in(6))
  window.press(keys_for("^>>^^>v as"))
  expect window.text().contains("unable to move")

  window.press("y")
  expect window.move_line(:north) == ("↑ blocked", muted)
  window.press(" ")
  expect window.move_line(:north) == ("↑ crawl", strong)
}

test "z or Backspace undoes a move, and r restarts the room" {
  start = Window(corridor()).screen()
  expect Window(corridor()).after([right, each("z", "\x7f")]).screen() == start
  expect Window(corridor()).after([right, "fa", right, "r"]).screen() == start
  expect Window(corridor()).after(["z"]).screen().contains("nothing to undo")
}

test "q asks before it quits" {
  (keys, has_quit) = each(("q", false), ("qq", false), ("qny", false), ("qy", true))
  expect Window(corridor()).after([keys]).session.has_quit() == has_quit
}

test "n or Esc goes back to the game from the question about quitting" {
  expect Window(corridor()).after(["q", each("n", escape)]).screen() == Window(corridor()).screen()
}

test "a window that's too small pauses the game, and only takes q" {
  var window = Window(corridor(), each((79, 24), (80, 23)))
  window.press("{right} day")
  expect window.screen().contains("Enlarge the window")
  expect window.app.game.world == corridor() and not window.session.has_quit()

  window.press("q")
  expect window.screen().contains(question) and not window.session.has_quit()
  window.press("y")
  expect window.session.has_quit()
}

const request = "The game needs 80 by 24 characters. Enlarge the window, or press q to quit."
const question = "Quit? Your game is saved. y or n"

test "q asks in a small window too, and the question stays open through a resize" {
  var window = Window(factory.start())
  window.press(right.repeat(2))
  window.resize((79, 24))
  window.press("q")
  expect window.text() == question and not window.session.has_quit()
  window.press(each("n", escape))
  expect window.text() == request

  window.press("q")
  window.resize((80, 24))
  expect window.text().contains("Quit?") and window.hand_square() == (3, 2)
  window.resize((79, 24))
  expect window.text() == question
  window.press("y")
  expect window.session.has_quit()
}

test "a small window takes no yes to a swap, and its question drops the swap" {
  (keys, prompt) = each(("de", "unable to move"), ("d", "Swap the east socket"))
  var window = Window(factory.start())
  window.press(keys)
  expect window.text().contains(prompt)
  window.resize((79, 24))
  window.press("y")
  expect window.text() == request and not window.session.has_quit()

  window.press("qn")
  window.resize((80, 24))
  expect not window.session.has_quit() and window.text() == Window(factory.start()).text()
  expect window.app.game.world.finger_in(:socket(:east)) == :stiff
}

fn Window.is_asking(self) -> Bool { @text() == question or @text().contains("Quit?") }

test "whatever is typed in any window, only a y to the question quits, and it swaps nothing" (
  seed: u64,
) {
  set_time_limit(120s)
  var rng = random.new(seed), window = Window(factory.start()), is_small = false
  for _ in 0..20 {
    was_asking = window.is_asking()
    if rng.below(4) == 0 {
      is_small = not is_small
      window.resize(if is_small { [(79, 24), (80, 23)][rng.below(2)] } else { (80, 24) })
      expect window.is_asking() == was_asking
    }

    (before, screen) = (window.app, window.text())
    key = key_choices[rng.below(key_choices.size)]
    window.press(key)
    expect window.session.has_quit() == (was_asking and key == "y")
    if was_asking or is_small { expect window.app.game.world == before.game.world }
    if window.session.has_quit() { return }

    if was_asking and (key == "n" or key == escape) {
      expect not window.is_asking() and (window.text() == request) == is_small
    } else if was_asking or (is_small and key != "q") {
      expect window.app == before and window.text() == screen
    } else if is_small {
      expect window.text() == question
    }
  }
}

test "keys that come right after a resize, before the next frame, go by the new size" {
  (first, size, then, has_quit) = each(
    ("de", (79, 24), "y", false),
    ("de", (79, 24), "qy", true),
    ("q", (79, 24), "y", true),
    ("?", (79, 24), "qy", true),
    ("", (79, 24), "{right}qq", false),
    ("", (1, 1), "qy", true),
  )
  var window = Window(factory.start())
  window.press(first)
  window.session.resize(size)
  window.press(then)
  expect window.session.has_quit() == has_quit and window.app.game.world == factory.start()
}

test "at the ending while saving works, q quits at once in a window of any size" {
  var window = Window(one_room(["@X"], whole_hand))
  window.press(right)
  window.resize(each((80, 24), (79, 24), (80, 23), (1, 1)))
  window.press("q")
  expect window.session.has_quit()
}

fn unsaved_ending() -> Window {
  var window = Window(one_room(["@X"], whole_hand))
  window.is_saved = false
  window.press(right)
  window
}

test "at the ending while saving fails, q asks in a window of any size, and only y quits" {
  var window = unsaved_ending()
  (app, ending_text) = (window.app, window.text())
  window.resize(each((80, 24), (79, 24), (80, 23), (1, 1)))
  window.press("q")
  window.press(each("", "q", "z", "m", "]"))
  expect not window.session.has_quit() and window.app.game == app.game

  window.resize((80, 24))
  expect window.text().contains("Your latest moves aren't saved.")
  (size, answer) = (each((80, 24), (79, 24)), each("y", "n", escape))
  window.resize(size)
  expect (window.text() == "Quit and lose your latest moves? y or n") == (size == (79, 24))
  window.press(answer)
  expect window.session.has_quit() == (answer == "y")

  window.resize((80, 24))
  if answer != "y" { expect window.text() == ending_text }
}

test "if saving recovers, the ending's question says so, and still waits for an answer" {
  var window = unsaved_ending()
  window.press("q")
  window.is_saved = true
  window.press("q")
  expect window.text().contains("Your game is saved.") and not window.session.has_quit()
  window.press(each("y", "nq"))
  expect window.session.has_quit()
}

test "the ending counts the moves, and takes no more" {
  world = one_room([".@.X"], whole_hand)
  won = Window(world).after([right, "z", "wf", "wf", right, right]).screen()
  expect won.contains("back to work in 4 moves.")
  expect Window(world).after(["wf", "wf", right, right, each("r", "wf", " ", up)]).screen() == won
}

test "the ending shows the fingers that came home" {
  won = Window(one_room(["@X"], whole_hand)).after([right]).screen()
  expect won.contains("WWW ║█║ ║█║ ▐█▌")
}

test "whatever is typed, the warning shows just when a swap is held back" (
  room: u8,
  choices: List<u8>,
) {
  var window = Window(arriving_in(room % 8))
  for choice in choices {
    events = window.session.active_events()
    window.session.send_event(events[choice % events.size])
    window.redraw()
    if window.session.has_quit() { return }
    expect window.screen().contains("unable to move") == (window.app.game.risky_swap is not none)
  }
}

test "the screen counts the moves in this room, and undo puts the count back" {
  var window = Window(factory.start())
  expect window.count() == "Moves: 0"
  window.follow(">> ds v ^ _ w")  // The last step is blocked, and the wait changes nothing.
  expect window.count() == "Moves: 4"
  window.press("z")
  expect window.count() == "Moves: 3"
  window.press("r")
  expect window.count() == "Moves: 0"
  window.press("z")
  expect window.count() == "Moves: 3"

  window.press("r")
  window.follow(solutions[0])
  expect window.count() == "Moves: 0" and window.text().contains("The sorting line")
}

test "a best includes the finishing move, outlasts an undo, and only goes down" {
  var window = Window(World.new([Room { plan: [".@X"] }, Room { plan: ["@."] }], whole_hand))
  window.follow("<>> z")
  expect window.count() == "Moves: 2 (best 3)"
  window.follow("<>> z")
  expect window.count() == "Moves: 4 (best 3)"
  window.follow("r > z")
  expect window.count() == "Moves: 0 (best 1)"
}

test "the ending adds up the bests, which leave out what came before a restart" {
  var window = Window(factory.start())
  window.follow("> r {solutions.join("")}")
  expect window.text().contains("You got back to work in 340 moves.")
  expect window.text().contains("Your best rooms add up to 338 moves.")
  expect window.text().contains("q quit")
}

test "the list shows the rooms, a digit goes back to one, and z takes that back" {
  var window = Window(factory.start())
  window.follow("{solutions[..2].join("")} m")
  listed = "1 The scrap bin best 21 2 The sorting line best 35 3 The sweeping hall "
    + "4 not reached 5 not reached 6 not reached 7 not reached 8 not reached"
  expect window.text().contains("Rooms") and window.room_list() == listed
  window.press("5")
  expect window.room_list() == listed

  window.press("2")
  expect window.text().contains("2/8 The sorting line") and not window.text().contains("Rooms")
  expect window.hand_square() == (2, 6) and window.hand() == Hand { north: :stiff, east: :magnetic }
  expect window.lying_at(10, 1) == :springy and window.count() == "Moves: 0 (best 35)"

  window.press("z")
  expect window.text().contains("3/8 The sweeping hall") and window.text().contains("Fingers: 3")
  window.press("z")
  expect window.text().contains("2/8 The sorting line") and window.count() == "Moves: 34 (best 35)"
  window.press("m3")
  expect window.app.game.world == arriving_in(2) and window.count() == "Moves: 0"
}

test "a choice gives the latest arrival, and r the start of the present visit" {
  (to_7_4, rest) = (">> ds vvv ws df ^>>>>", ">>>^>^^>")
  var window = Window(factory.start())
  window.follow(to_7_4)
  expect window.hand_square() == (7, 4)
  window.follow("wd {rest}")
  expect window.hand().north == :magnetic and window.app.game.records.best(0) == 22

  window.follow("m1 {solutions[0]}")
  expect window.hand().north == :stiff and window.app.game.records.best(0) == 21
  window.press("wa")
  window.press(each("r", "m2"))
  expect window.hand() == Hand { north: :stiff, east: :magnetic }

  window.follow("m1 {to_7_4} wd {rest} m2")
  expect window.hand().north == :magnetic and window.app.game.records.best(0) == 21

  // Undo leads back into the visit before, which still has its own start.
  window.press("z".repeat(23) + "r")
  expect window.hand() == Hand { north: :stiff, east: :magnetic }
}

test "z and m work at the ending, and a choice puts the ending's count back" {
  var window = Window(factory.start())
  window.follow("> r {solutions.join("")}")
  expect window.text().contains("z undo m rooms q quit")
  window.press(each("z", "\x7f"))
  expect window.hand_square() == (10, 2) and window.count() == "Moves: 92 (best 93)"

  window.press("m5")
  expect window.text().contains("5/8 The toll gates") and window.text().contains("Fingers: 4")
  expect window.hand_square() == (4, 3) and window.lying_at(5, 3) == :magnetic
  expect window.lying_at(1, 0) is none and window.lying_at(5, 7) is none

  window.follow(solutions[4..].join(""))
  expect window.text().contains("You got back to work in 340 moves.")
  window.follow("m1 {solutions.join("")}")
  expect window.text().contains("You got back to work in 338 moves.")
}

test "the list takes no other key, and Esc or m closes it, in play and at the ending" {
  var window = Window(one_room(["@.X"], whole_hand))
  window.press(right.repeat(each(1, 2)))
  before = window.text()
  window.press("m")
  (app, listed) = (window.app, window.text())
  window.press(each("0", "2", "9", "q", "z", "r", "h", "?", " ", "df", right, "\r"))
  expect window.app == app and window.text() == listed and not window.session.has_quit()
  window.press(each("m", escape))
  expect window.text() == before
}

test "m drops a half-chosen swap, and does nothing while another dialog is open" {
  expect Window(corridor()).after(["dmm"]).screen() == Window(corridor()).screen()
  dialog = each("?", "q", "da")
  expect Window(corridor()).after([dialog, "m"]).screen()
    == Window(corridor()).after([dialog]).screen()
  expect Window(corridor()).screen().contains("m rooms")
}

test "a choice leaves something to undo just when it changes the factory or a count" {
  (keys, moves_after_undo) = each(("", 0), ("> r", 2), ("><", 2), ("> m1", 1))
  var window = Window(one_room(["@.."], whole_hand))
  window.follow("{keys} m1")
  expect window.app.game.move_count() == 0 and not window.text().contains("Rooms")
  window.press("z")
  expect window.app.game.move_count() == moves_after_undo
  expect (window.message() == "There's nothing to undo.") == keys.is_empty()
}

test "] counts as one move, and can earn a best" {
  var window = Window(factory.start())
  window.follow(">> ]")
  expect window.hand_square() == (3, 2) and window.hand() == Hand { south: :stiff }
  expect window.count() == "Moves: 3" and window.app.game.move_count() == 3

  window.follow(solutions[0].trim_prefix(">> ds"))
  expect window.text().contains("2/8 The sorting line") and window.app.game.records.best(0) == 21
  expect window.hand() == Hand { north: :stiff, east: :magnetic }
}

test "] and [ go opposite ways and take no time, and z takes back one press" {
  var window = Window(arriving_in(2))
  arrived = Hand { north: :magnetic, west: :springy, south: :stiff }
  expect window.hand() == arrived
  for (keys, hand, count) in [
    ("]", Hand { north: :springy, east: :magnetic, west: :stiff }, "Moves: 1"),
    ("[[", Hand { east: :stiff, south: :springy, west: :magnetic }, "Moves: 3"),
    ("z", arrived, "Moves: 2"),
  ] {
    window.press(keys)
    expect window.hand() == hand and window.count() == count
    expect window.sweeper_squares() == [(5, 0), (6, 3)]
  }
}

test "] takes an empty socket round too, and leaves the thumb and the floor" {
  var window = Window(arriving_in(4))
  window.follow("> ]")
  expect window.hand_square() == (5, 3) and window.count() == "Moves: 2"
  expect window.hand() == Hand { east: :magnetic, south: :springy, west: :springy, thumb: :stiff }
  expect window.lying_at(5, 3) == :magnetic
}

test "[ and ] are refused on grating, as a swap is" {
  var window = Window(factory.start())
  window.follow(">> ds vvv ws df ^>>>>> {each("[", "]")}")
  expect window.hand_square() == (8, 4) and window.count() == "Moves: 14"
  expect window.message() == "You need your fingers to hold on here. Swap them on solid floor."
  expect window.hand() == Hand { north: :stiff, east: :magnetic }
}

test "[ and ] are refused if all four sides hold the same, and still drop a half-chosen swap" {
  kind = each<Kind?>(none, :stiff)
  hand = Hand { north: kind, west: kind, east: kind, south: kind, thumb: :springy }
  var window = Window(one_room(["@."], hand))
  window.press(each("", "e") + each("[", "]"))
  expect window.message() == "That swap would change nothing." and window.count() == "Moves: 0"
  expect window.hand() == hand and window.app.picked is none
}

test "a way through the sorting line that turns the fingers round is a move shorter" {
  var window = Window(factory.start())
  window.follow("{solutions[0]} ad < ] ^^^>__>^>_>^^^^ wa < sf < ] <<v<<^^<<<<")
  expect window.text().contains("3/8 The sweeping hall") and window.app.game.records.best(1) == 34
}

test "[ and ] warn before they leave the hand unable to move" {
  (key, hand) = each(("]", Hand { south: :stiff }), ("[", Hand { north: :stiff }))
  var window = Window(corridor())
  window.press(each("", "d") + key)
  expect window.text().contains("unable to move") and window.app.game.world == corridor()
  window.press(each("n", escape))
  expect window.text() == Window(corridor()).text()

  window.session.advance(1s)  // A [ does nothing just after an Esc.
  window.press("{key}y")
  expect window.hand() == hand and window.count() == "Moves: 1"
}

test "[ and ] do nothing in a dialog, in a small window or at the ending" {
  (keys, size) = each(
    ("?", (80, 24)),
    ("q", (80, 24)),
    ("m", (80, 24)),
    ("df", (80, 24)),
    ("d", (79, 24)),
    ("q", (79, 24)),
    (right, (80, 24)),
  )
  var window = Window(one_room(["@X"], whole_hand))
  window.press(keys)
  window.resize(size)
  (app, screen) = (window.app, window.text())
  window.press(each("[", "]"))
  expect window.app == app and window.text() == screen
}

test "the question about quitting says whether the game is saved" {
  (is_saved, in_box, in_small_window) = each(
    (true, "Your game is saved.", question),
    (false, "Your latest moves aren't saved.", "Quit and lose your latest moves? y or n"),
  )
  var window = Window(corridor())
  window.is_saved = is_saved
  window.press("q")
  expect window.text().contains(in_box)
  window.resize((79, 24))
  expect window.text() == in_small_window
}

test "either Backspace does the same on any screen, after any keys" (
  is_home: Bool,
  is_small: Bool,
  choices: [u8; 3],
) {
  var window = Window(one_room(["@.X"], whole_hand))
  window.press(right.repeat(if is_home { 2 } else { 1 }))
  for choice in choices { window.press(key_choices[choice % key_choices.size]) }
  if is_small { window.resize((79, 24)) }

  var other = copy window
  window.press("\x7f")
  other.press("\x08")
  expect other.app == window.app and other.text() == window.text()
}
