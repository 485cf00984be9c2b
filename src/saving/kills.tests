// What a signal or a kill may lose. slow_disk.tests tries them on slower disks.
import unix
import server/scenarios { start_command, wait }
import /src/player { kill, on_machine, press, screen, shows, start }
import /src/walkthrough { keys_for, solutions }

test "a signal or the end of the input loses nothing" with scenarios {
  on_machine(() => {
    first = start()
    press(first, ">>", "Moves: 2")
    if each<unix.SignalKind?>(:hup, :term, :int, none) is some(kind) {
      first.signal(kind)
    } else {
      first.close_input()
    }

    expect first.wait_for_exit(1s) is not none
    expect shows(start(), 0, ">>")
  })
}

test "a killed game resumes, and can be restarted and undone" with scenarios {
  on_machine(() => {
    first = start()
    press(first, "{solutions[..2].join("")} ___", "Moves: 3")
    wait(2s)
    kill(first)

    second = start()
    expect shows(second, 2, "___") and screen(second).contains("Moves: 3")
    press(second, "r", "Moves: 0")
    expect shows(second, 2, "")
    press(second, "z", "Moves: 3")
    expect shows(second, 2, "___")
  })
}

test "a kill loses at most a second, even if the keys never stop" with scenarios {
  on_machine(() => {
    first = start()
    press(first, solutions[..2].join(""), "The sweeping hall")
    for _ in 0..30 {
      first.type_text(" ")
      wait(100ms)
    }

    kill(first)
    resumed = screen(start())
    expect any moves in 20..=30 { resumed.contains("Moves: {moves}") }
  })
}

test "a kill or a failing disk at any point never spoils the save" with scenarios {
  on_machine(() => {
    simulate(() => {
      first = start_command("", has_terminal: true)
      first.type_text(keys_for(">"))
      wait(100ms)
      first.type_text(keys_for("> qy"))
      if first.wait_for_exit(60s) is none { kill(first) }
    })

    second = start()
    expect ["", ">", ">>"].any(keys => shows(second, 0, keys))
  })
}
