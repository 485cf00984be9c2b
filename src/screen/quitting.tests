// What q does in play, at the ending and in a window that's too small, which takes no other key.
import random
import /test/tty { escape, right }
import /src/factory
import /src/helpers { one_room, whole_hand }
import /src/window { Window, corridor, key_choices }

const request = "The game needs 80 by 24 characters. Enlarge the window, or press q to quit."
const question = "Quit? Your game is saved. y or n"

test "q asks before it quits" {
  (keys, has_quit) = each(("q", false), ("qq", false), ("qny", false), ("qy", true))
  var window = Window(corridor())
  window.press(keys)
  expect window.session.has_quit() == has_quit
}

test "n or Esc goes back to the game from the question about quitting" {
  expect Window(corridor()).screen_after(["q", each("n", escape)]) == Window(corridor()).screen()
}

test "the question about quitting says whether the game is saved" {
  (is_saved, in_box, in_small_window) = each(
    (true, "Your game is saved.", question),
    (false, "Your latest moves aren't saved.", "Quit and lose your latest moves? y or n"),
  )
  var window = Window(corridor())
  window.is_saved = is_saved
  window.press("q")
  expect window.text().contains(in_box)
  window.resize((79, 24))
  expect window.text() == in_small_window
}

test "a window that's too small pauses the game, and only takes q" {
  var window = Window(corridor(), each((79, 24), (80, 23)))
  window.press("{right} day")
  expect window.screen().contains("Enlarge the window")
  expect window.app.game.world == corridor() and not window.session.has_quit()

  window.press("q")
  expect window.screen().contains(question) and not window.session.has_quit()
  window.press("y")
  expect window.session.has_quit()
}

test "q asks in a small window too, and the question stays open through a resize" {
  var window = Window(factory.start())
  window.press(right.repeat(2))
  window.resize((79, 24))
  window.press("q")
  expect window.text() == question and not window.session.has_quit()
  window.press(each("n", escape))
  expect window.text() == request

  window.press("q")
  window.resize((80, 24))
  expect window.text().contains("Quit?") and window.hand_square() == (3, 2)
  window.resize((79, 24))
  expect window.text() == question
  window.press("y")
  expect window.session.has_quit()
}

test "a small window takes no yes to a swap, and its question drops the swap" {
  (keys, prompt) = each(("de", "unable to move"), ("d", "Swap the east socket"))
  var window = Window(factory.start())
  window.press(keys)
  expect window.text().contains(prompt)
  window.resize((79, 24))
  window.press("y")
  expect window.text() == request and not window.session.has_quit()

  window.press("qn")
  window.resize((80, 24))
  expect not window.session.has_quit() and window.text() == Window(factory.start()).text()
  expect window.app.game.world.finger_in(:socket(:east)) == :stiff
}

test "keys that come right after a resize, before the next frame, go by the new size" {
  (first, size, then, has_quit) = each(
    ("de", (79, 24), "y", false),
    ("de", (79, 24), "qy", true),
    ("q", (79, 24), "y", true),
    ("?", (79, 24), "qy", true),
    ("", (79, 24), "{right}qq", false),
    ("", (1, 1), "qy", true),
  )
  var window = Window(factory.start())
  window.press(first)
  window.session.resize(size)
  window.press(then)
  expect window.session.has_quit() == has_quit and window.app.game.world == factory.start()
}

fn Window.is_asking(self) -> Bool { @text() == question or @text().contains("Quit?") }

test "whatever is typed in any window, only a y to the question quits, and it swaps nothing" (
  seed: u64,
) {
  set_time_limit(120s)
  var rng = random.new(seed), window = Window(factory.start()), is_small = false
  for _ in 0..20 {
    was_asking = window.is_asking()
    if rng.below(4) == 0 {
      is_small = not is_small
      window.resize(if is_small { [(79, 24), (80, 23)][rng.below(2)] } else { (80, 24) })
      expect window.is_asking() == was_asking
    }

    (before, screen) = (window.app, window.text())
    key = key_choices[rng.below(key_choices.size)]
    window.press(key)
    expect window.session.has_quit() == (was_asking and key == "y")
    if was_asking or is_small { expect window.app.game.world == before.game.world }
    if window.session.has_quit() { return }

    if was_asking and (key == "n" or key == escape) {
      expect not window.is_asking() and (window.text() == request) == is_small
    } else if was_asking or (is_small and key != "q") {
      expect window.app == before and window.text() == screen
    } else if is_small {
      expect window.text() == question
    }
  }
}

test "at the ending while saving works, q quits at once in a window of any size" {
  var window = Window(one_room(["@X"], whole_hand))
  window.press(right)
  window.resize(each((80, 24), (79, 24), (80, 23), (1, 1)))
  window.press("q")
  expect window.session.has_quit()
}

fn unsaved_ending() -> Window {
  var window = Window(one_room(["@X"], whole_hand))
  window.is_saved = false
  window.press(right)
  window
}

test "at the ending while saving fails, q asks in a window of any size, and only y quits" {
  var window = unsaved_ending()
  (app, ending_text) = (window.app, window.text())
  window.resize(each((80, 24), (79, 24), (80, 23), (1, 1)))
  window.press("q")
  window.press(each("", "q", "z", "m", "]"))
  expect not window.session.has_quit() and window.app.game == app.game

  window.resize((80, 24))
  expect window.text().contains("Your latest moves aren't saved.")
  (size, answer) = (each((80, 24), (79, 24)), each("y", "n", escape))
  window.resize(size)
  expect (window.text() == "Quit and lose your latest moves? y or n") == (size == (79, 24))
  window.press(answer)
  expect window.session.has_quit() == (answer == "y")

  window.resize((80, 24))
  if answer != "y" { expect window.text() == ending_text }
}

test "if saving recovers, the ending's question says so, and still waits for an answer" {
  var window = unsaved_ending()
  window.press("q")
  window.is_saved = true
  window.press("q")
  expect window.text().contains("Your game is saved.") and not window.session.has_quit()
  window.press(each("y", "nq"))
  expect window.session.has_quit()
}
