// "Not saved" while the save can't be written, and recovering from that.
import server/scenarios { becomes_true, set_disk_fault, write_file }
import /src/player { finish, on_machine, press, says_not_saved, screen, shows, start }
import /src/walkthrough { solutions }

test "with no folder the game isn't saved, until the folder is made" with scenarios {
  on_machine(() => {
    first = start("--save later/game")
    press(first, ">", "Moves: 1")
    expect shows(first, 0, ">") and says_not_saved(first)
    press(first, "q", "Your latest moves aren't saved.")
    first.resize(79, 24)
    press(first, "", "Quit and lose your latest moves? y or n")
    press(first, "n", "Enlarge the window")
    first.resize(80, 24)
    press(first, "", "Moves: 1")
    expect says_not_saved(first)

    write_file("later/other", "")
    press(first, ">", "Moves: 2")
    expect becomes_true(1s, () => not says_not_saved(first))
    finish(first)

    second = start("--save later/game")
    expect shows(second, 0, ">>") and screen(second).contains("Moves: 2")
  })
}

test "q asks at the ending until the game is saved" with scenarios {
  set_time_limit(120s)
  on_machine(() => {
    first = start("--save later/game")
    press(first, "{solutions.join("")} q", "Your latest moves aren't saved.")
    first.resize(79, 24)
    press(first, "", "Quit and lose your latest moves? y or n")
    press(first, "n", "Enlarge the window")
    first.resize(80, 24)
    press(first, "", "You got back to work in 338 moves.")
    expect says_not_saved(first) and not screen(first).contains("Quit?")

    write_file("later/other", "")
    expect becomes_true(1s, () => not says_not_saved(first))
    finish(first, "q")
    expect screen(start("--save later/game")).contains("Your best rooms add up to 338 moves.")
  })
}

test "a save that fails is tried again with no key, and a last failure is told" with scenarios {
  on_machine(() => {
    first = start()
    set_disk_fault(:full)
    press(first, ">", "Not saved")
    set_disk_fault(:ok)
    expect becomes_true(1s, () => not says_not_saved(first))

    set_disk_fault(:full)
    finish(first, "> qy")
    expect first.terminal_output().contains("hand: your latest moves aren't saved: ")
    set_disk_fault(:ok)
    expect shows(start(), 0, ">")
  })
}
