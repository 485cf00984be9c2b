// Swapping two places, and the warning. turning.tests has [ and ].
import /test/tty { escape, right }
import /src/hand { Hand }
import /src/helpers { one_room }
import /src/walkthrough { arriving_in, keys_for }
import /src/window { Window, corridor, muted, strong }

test "two keys make a swap, and the moves follow it" {
  expect Window(corridor()).screen_after([right]).contains("A magnetic finger lies here.")
  expect Window(corridor())
    .screen_after([right, "f"])
    .contains("Swap the floor (magnetic finger) with")
  expect Window(corridor()).screen_after([right, "f", "a"]).contains("← crawl")
}

test "Esc or the same key lets go of a slot" {
  expect Window(corridor()).screen_after(["d", each(escape, "d")]) == Window(corridor()).screen()
}

test "a swap is refused on grating" {
  expect Window(corridor()).screen_after([right, right, "d"]).contains("hold on")
}

test "a refused swap says why" {
  expect Window(corridor()).screen_after(["ws"]).contains("would change nothing")
  doorway = one_room(["@aA."], Hand { east: :stiff, thumb: :springy })
  expect Window(doorway).screen_after([right, right, "ef"]).contains("would crush that finger")
}

test "the warning takes a yes or a no, and no other key" {
  warning = Window(corridor()).screen_after(["da"])
  expect warning.contains("unable to move")
  expect Window(corridor()).screen_after(["da", each(right, "w", "\r")]) == warning
  expect Window(corridor()).screen_after(["da", each("n", escape)]) == Window(corridor()).screen()
  expect Window(corridor()).screen_after(["day"]).contains("← needs a magnet")
}

test "the warning doesn't look ahead to a wait that would clear the way" {
  var window = Window(arriving_in(6))
  window.press(keys_for("^>>^^>v as"))
  expect window.text().contains("unable to move")

  window.press("y")
  expect window.move_line(:north) == ("↑ blocked", muted)
  window.press(" ")
  expect window.move_line(:north) == ("↑ crawl", strong)
}

test "whatever is typed, the warning shows just when a swap is held back" (
  room: u8,
  choices: List<u8>,
) {
  set_time_limit(120s)
  var window = Window(arriving_in(room % 8))
  for choice in choices {
    events = window.session.active_events()
    window.session.send_event(events[choice % events.size])
    window.redraw()
    if window.session.has_quit() { return }
    expect window.screen().contains("unable to move") == (window.app.game.risky_swap is not none)
  }
}
