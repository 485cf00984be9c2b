// The files and the options that the program won't start on.
import io
import server/scenarios {
  CommandResult, main_host, read_file, read_file_bytes, run_command, start_command, wait,
  write_file,
}
import /src/player { finish, kill, on_machine, press, screen, shows, start }

fn refusal(name: Str, reason: Str) -> CommandResult {
  CommandResult { exit_code: 1, stderr: "hand: \"{name}\": {reason}\n" }
}

test "a file that isn't a save, or is damaged, is named and left alone" with scenarios {
  on_machine(() => {
    write_file("notes", "hello")
    expect run_command("--save notes") == refusal("notes", "it isn't a save of this game")
    expect read_file("notes") == "hello"

    finish(start("--save real"), ">> ds vvv qy")
    var changed = read_file_bytes("real") else panic("it was saved")
    changed[changed.size / 2] ^= 1
    write_file("real", changed)
    expect run_command("--save real") == refusal("real", "the save is damaged")
    expect read_file_bytes("real") == changed
  })
}

test "a second copy is refused a save that's in use, but can have another" with scenarios {
  on_machine(() => {
    first = start("--save one")
    in_use = refusal("one", "another copy of the game is using it")
    expect run_command("--save one") == in_use
    press(first, ">", "Moves: 1")
    expect run_command("--save one") == in_use
    expect shows(start("--save two"), 0, "")

    wait(2s)
    kill(first)
    expect shows(start("--save one"), 0, ">")
  })
}

test "of copies that start at once with no save, just one plays" with scenarios {
  on_machine(() => {
    players = List.filled_by(3, _ => start_command("", has_terminal: true))
    wait(2s)
    expect players.count(player => player.exit_code() == 1) == 2
    expect players.count(player => screen(player).contains("Moves: 0")) == 1
  })
}

test "--help and an unknown option need no terminal, and make no save" with scenarios {
  on_machine(() => {
    help = run_command("--help")
    expect help.exit_code == 0 and help.stdout.contains("usage: hand [options]")
    expect help.stdout.contains("--save FILE")
    expect run_command("--fast")
      == CommandResult { exit_code: 2, stderr: "hand: unknown option --fast (see --help)\n" }
    expect main_host().edit_disk(disk => disk.files.size) == 0
    expect not main_host().run_function(() => io.exists("/home/kim/.local"))
  })
}
