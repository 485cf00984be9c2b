// What a later start gets back of a game.
import server/scenarios { start_command, wait, write_file }
import /src/disk { bytes_of }
import /src/player { finish, on_machine, press, screen, shows, start }
import /src/save_format
import /src/walkthrough { keys_for, solutions }

test "a game resumes with its history, and without a half-made swap or a warning" with scenarios {
  on_machine(() => {
    first = start()
    press(first, ">> ds v w q", "Your game is saved.")
    finish(first, "y")

    second = start()
    expect shows(second, 0, ">> ds v") and screen(second).contains("Moves: 4")
    expect not screen(second).contains("Swap the")
    press(second, "zzzz", "Moves: 0")
    expect shows(second, 0, "")
    press(second, "z", "There's nothing to undo.")
    press(second, "de", "unable to move")
    finish(second, "\x03", exit_code: 130)

    third = start()
    expect not screen(third).contains("unable to move")
    press(third, "yz", "There's nothing to undo.")
    expect shows(third, 0, "")
  })
}

test "a finished game resumes at the ending, with its bests and its rooms" with scenarios {
  set_time_limit(120s)
  on_machine(() => {
    finish(start(), "> r {solutions.join("")} q")
    player = start()
    expect screen(player).contains("You got back to work in 340 moves.")
    expect screen(player).contains("Your best rooms add up to 338 moves.")
    press(player, "z", "Moves: 92 (best 93)")
    press(player, "m5", "Moves: 0 (best 29)")
    expect shows(player, 4, "")
  })
}

test "a ] drops a half-chosen swap, and is saved with the rest of the play" with scenarios {
  on_machine(() => {
    first = start()
    press(first, ">> d", "Swap the east socket")
    press(first, "]", "Moves: 3")
    expect shows(first, 0, ">> ds") and not screen(first).contains("Swap the")
    press(first, "m [", "not reached")
    wait(1s)
    expect screen(first).contains("not reached")
    finish(first, "\x1b v qy")

    second = start()
    expect shows(second, 0, ">> ds v") and screen(second).contains("Moves: 4")
    press(second, "zz", "Moves: 2")
    expect shows(second, 0, ">>")
  })
}

test "a save of turns, an undo and a restart has just these bytes, and resumes" with scenarios {
  saved = save_format.recorded(
    "00000000000000240059d8fb85"
      + "c14bddc06f72c14bddc06f72c1fe58c08d5ac1fe58c0865cc1fe58c0865cc07f0fc070ef"
  )
  on_machine(() => {
    finish(start("--save game"), ">> ][[ z r qy")
    expect bytes_of("game") == saved and saved.size == 80

    player = start("--save game")
    press(player, "z", "Moves: 4")
    expect shows(player, 0, ">>")
    press(player, "z", "Moves: 3")
    expect shows(player, 0, ">> ds")
  })
}

test "a game that resumes in a small window waits for a larger one" with scenarios {
  on_machine(() => {
    finish(start(), ">> qy")
    player = start_command("", has_terminal: true)
    player.resize(60, 20)
    press(player, "", "Enlarge the window")
    for keys in [">", "z", "z"] {
      player.type_text(keys_for(keys))
      wait(1s)
    }

    expect not player.terminal_output().contains("Moves")
    player.resize(80, 24)
    press(player, "", "Moves: 2")
    expect shows(player, 0, ">>")
  })
}

// What the program wrote before it had [ and ], after two rooms of the walkthrough and three waits.
fn save_from_before_turning() -> List<u8> {
  save_format.recorded(
    "00000000000001c800b592c6c4c14bddc06f72c14bddc06f72c1a3e382257fc090c17ee6c05d23c17ee6c06f"
      + "72c14bddc05d23c14bddc05d23c14bddc05d23c1a3e382257fc090c17ee6c05d23c17ee6c0eb49c1a3e38225"
      + "7fc090c0fab4c17ee6c06f72c14bddc0eb49c14bddc06f72c14bddc06f72c14bddc06f72c14bddc06f72c14b"
      + "ddc06f72c14bddc06f72c14bddc06f72c14bddc0eb49c14bddc06f72c14bddc0eb49c14bddc0eb49c14bddc0"
      + "6f72c1a3e382257fc090c17ee6c047a3c17ee6c0eb49c14bddc047a3c1a3e382257fc090c17ee6c047a3c17e"
      + "e6c0eb49c1a3e382257fc090c17ee6c06f72c17ee6c0eb49c14bddc0eb49c14bddc0eb49c14bddc0eb49c08e"
      + "c5c14bddc06f72c08ec5c14bddc06f72c14bddc0eb49c08ec5c14bddc06f72c14bddc06f72c14bddc0eb49c1"
      + "4bddc0eb49c14bddc0eb49c14bddc0eb49c1a3e382257fc090c17ee6c06f72c17ee6c047a3c14bddc047a3c1"
      + "a3e382257fc090c17ee6c05d23c17ee6c047a3c1a3e382257fc090c0fab4c17ee6c047a3c14bddc047a3c14b"
      + "ddc047a3c14bddc047a3c14bddc05d23c14bddc047a3c14bddc047a3c14bddc0eb49c14bddc0eb49c14bddc0"
      + "47a3c14bddc047a3c14bddc047a3c14bddc047a3c08ec5c08ec5c08ec5"
  )
}

test "an earlier release's save resumes, with its history and bests, and grows" with scenarios {
  on_machine(() => {
    write_file("game", save_from_before_turning())
    first = start("--save game")
    expect shows(first, 2, "___") and screen(first).contains("Moves: 3")
    press(first, "m", "best 21")
    expect screen(first).contains("best 35")
    finish(first, "m {each("", "_ z")} ] qy")

    second = start("--save game")
    expect shows(second, 2, "___ wd ws wa") and screen(second).contains("Moves: 4")
    press(second, "zzzzz", "Moves: 34 (best 35)")
    expect screen(second).contains("The sorting line")
  })
}
