// Backspace, which differs from one terminal to another. The other keys are tested in screen/.
import server/scenarios
import /test/tty { right }
import ./factory
import ./helpers { one_room, whole_hand }
import ./player { on_machine, press, screen, shows, start }
import ./walkthrough { solutions }
import ./window { Window, key_choices }

test "either Backspace does the same on any screen, after any keys" (
  is_home: Bool,
  is_small: Bool,
  choices: [u8; 3],
) {
  var window = Window(one_room(["@.X"], whole_hand))
  window.press(right.repeat(if is_home { 2 } else { 1 }))
  for choice in choices { window.press(key_choices[choice % key_choices.size]) }
  if is_small { window.resize((79, 24)) }

  var other = copy window
  window.press("\x7f")
  other.press("\x08")
  expect other.app == window.app and other.text() == window.text()
}

test "Ctrl-H undoes a move, in play and at the ending" with scenarios {
  set_time_limit(120s)
  on_machine(() => {
    first = start("--save one")
    press(first, ">> \x08", "Moves: 1")
    expect shows(first, 0, ">") and not screen(first).contains(factory.start().room().hint[..20])

    second = start("--save two")
    press(second, solutions.join(""), "You got back to work")
    press(second, "\x08", "Moves: 92 (best 93)")
    expect shows(second, 7, solutions[7].trim_suffix("<"))
  })
}
