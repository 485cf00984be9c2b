// Where the save is, and links to it.
import file_details
import io
import server/scenarios { becomes_true, main_host, remove_file, run_command, wait }
import /src/disk { actions_in, make_folder, usual_save }
import /src/player {
  finish, on_machine, press, says_not_saved, screen, shows, start, start_in_hall,
}

test "the save is under XDG_STATE_HOME, or else HOME, unless --save names it" with scenarios {
  (arguments, path) = each(
    ("", "/home/kim/.local/state/hand/save"),
    ("XDG_STATE_HOME=", "/home/kim/.local/state/hand/save"),
    ("XDG_STATE_HOME=/var/kim/state", "/var/kim/state/hand/save"),
    ("XDG_STATE_HOME=/var/kim/state --save mine", "mine"),
  )
  on_machine(() => {
    finish(start(arguments), "> qy")
    expect main_host().edit_disk(disk => disk.files.size) == 1
    expect shows(start("--save {path}"), 0, ">")
  })
}

test "with no home, the game can be played but isn't saved" with scenarios {
  on_machine(() => {
    player = start("HOME=")
    press(player, ">", "Moves: 1")
    expect says_not_saved(player)
    finish(player)
  })
}

fn make_link(path: Path, target: Path) {
  main_host().run_function(() => file_details.make_symlink(target, path))
}

fn leave_link(path: Path, target: Path) {
  main_host().run_function(() => io.rename(path, target))
  make_link(path, target)
}

fn is_link(path: Path) -> Bool {
  main_host().run_function(() => file_details.metadata(path, follow: false)?.kind == :link)
}

test "a save that's moved elsewhere is resumed and saved through a link" with scenarios {
  on_machine(() => {
    finish(start_in_hall(""))
    make_folder("/sync")
    leave_link(usual_save, "/sync/save")

    player = start()
    expect shows(player, 2, "") and not says_not_saved(player)
    finish(player, "_ qy")
    expect not player.terminal_output().contains("hand:") and is_link(usual_save)
    expect screen(start("--save /sync/save")).contains("Moves: 1")
  })
}

test "wherever the save is, a link to it or its folder works as the file itself does"
    with scenarios {
  (arguments, folder, path) = each<(Str, Path, Path)>(
    ("", "/home/kim/.local/state/hand", usual_save),
    ("XDG_STATE_HOME=/var/kim", "/var/kim/hand", "/var/kim/hand/save"),
    ("--save /games/save", "/games", "/games/save"),
  )
  on_machine(() => {
    make_folder("/games")
    finish(start(arguments), "> qy")
    (link, target, above) = each<(Path, Path, Path)>(
      (path, "/sync/hand/save", "/sync/hand"),
      (folder, "/sync/hand", "/sync"),
    )
    make_folder(above)
    leave_link(link, target)

    player = start(arguments)
    press(player, ">", "Moves: 2")
    expect run_command("--save /sync/hand/save").stderr.contains("another copy")
    if each(false, true) { remove_file("/sync/hand/save") }
    wait(1s)
    expect actions_in("/sync/hand/save") == 2 and is_link(link)
    finish(player)
    expect not player.terminal_output().contains("Not saved")
    expect main_host().edit_disk(disk => disk.files.size) == 1
  })
}

test "a new game is saved where a link to nothing leads" with scenarios {
  on_machine(() => {
    make_folder("sync")
    make_link("link", "sync/game")
    first = start("--save link")
    press(first, ">", "Moves: 1")
    finish(first)
    expect not first.terminal_output().contains(each("Not saved", "hand:")) and is_link("link")
    expect first.stderr() == ""

    second = start("--save sync/game")
    expect shows(second, 0, ">") and screen(second).contains("Moves: 1")
  })
}

test "the folder that a link leads into isn't made, and the game is saved once it is"
    with scenarios {
  on_machine(() => {
    make_link("link", "gone/game")
    first = start("--save link")
    press(first, ">", "Moves: 1")
    wait(1s)
    expect screen(first).contains("Moves: 1") and says_not_saved(first)
    expect not main_host().run_function(() => io.exists("gone"))

    make_folder("gone")
    expect becomes_true(1s, () => not says_not_saved(first))
    finish(first)
    expect screen(start("--save gone/game")).contains("Moves: 1")
  })
}
