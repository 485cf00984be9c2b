// Keys that differ from one terminal to another.
import server/scenarios
import ./factory
import ./player { on_machine, press, screen, shows, start }
import ./walkthrough { solutions }

test "Ctrl-H undoes a move, in play and at the ending" with scenarios {
  set_time_limit(120s)
  on_machine(() => {
    first = start("--save one")
    press(first, ">> \x08", "Moves: 1")
    expect shows(first, 0, ">") and not screen(first).contains(factory.start().room().hint[..20])

    second = start("--save two")
    press(second, solutions.join(""), "You got back to work")
    press(second, "\x08", "Moves: 92 (best 93)")
    expect shows(second, 7, solutions[7].trim_suffix("<"))
  })
}
