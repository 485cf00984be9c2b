// Other programs that remove, replace or damage the save while the game runs.
import server/scenarios { becomes_true, remove_file, set_disk_fault, wait }
import /src/disk {
  actions_in, bytes_of, disk_changes, make_folder, overwrite, remove_folder, replace_file,
}
import /src/player {
  finish, kill, on_machine, press, says_not_saved, screen, shows, start, start_in_hall,
}
import /src/walkthrough { keys_for, solutions }

test "a save that's removed after the last move is made again at the end" with scenarios {
  on_machine(() => {
    first = start("--save game")
    press(first, ">", "Moves: 1")
    wait(2s)
    remove_file("game")
    finish(first)
    expect shows(start("--save game"), 0, ">")
  })
}

test "an idle game writes nothing, until its save is removed" with scenarios {
  on_machine(() => {
    first = start_in_hall("--save game")
    changes = disk_changes()
    wait(5s)
    expect disk_changes() == changes

    remove_file("game")
    wait(2s)
    expect not first.terminal_output().contains("Not saved")
    kill(first)
    second = start("--save game")
    expect shows(second, 2, "") and screen(second).contains("Moves: 0")
  })
}

test "the usual save's folder is made again too, with no key" with scenarios {
  on_machine(() => {
    first = start()
    press(first, ">", "Moves: 1")
    wait(1s)
    remove_folder("/home/kim/.local/state/hand")
    wait(2s)
    kill(first)
    second = start()
    expect shows(second, 0, ">") and screen(second).contains("Moves: 1")
  })
}

test "a save that's replaced or cut is noticed with no key, and left alone" with scenarios {
  on_machine(() => {
    finish(start("--save other"), "ds qy")
    first = start_in_hall("--save game")
    spoiled = if each(true, false) { bytes_of("other") } else { copy bytes_of("game")[..100] }
    overwrite("game", spoiled)
    wait(1s)
    expect says_not_saved(first)
    press(first, "q", "Your latest moves aren't saved.")
    expect bytes_of("game") == spoiled

    remove_file("game")
    wait(1s)
    expect screen(first).contains("Your game is saved.")
    finish(first, "y")

    second = start("--save game")
    expect shows(second, 2, "")
    press(second, "m", "best 21")
    expect screen(second).contains("best 35")
  })
}

test "q asks at the ending once the save's folder has been removed" with scenarios {
  set_time_limit(120s)
  on_machine(() => {
    make_folder("d")
    first = start("--save d/game")
    press(first, solutions.join(""), "You got back to work")
    wait(1s)
    remove_folder("d")
    wait(1s)
    expect says_not_saved(first)
    press(first, "q", "Your latest moves aren't saved.")
    press(first, "n", "You got back to work")

    make_folder("d")
    expect becomes_true(1s, () => not says_not_saved(first))
    finish(first, "q")
    expect screen(start("--save d/game")).contains("Your best rooms add up to 338 moves.")
  })
}

// What another program may put in the save's place.
type Impostor = latest_save | first_save | another_game | cut(u8) | garbled(u8) | lengthened

// `saves` has this game's saves so far, oldest first.
fn Impostor.contents(self, saves: [List<u8>], other: [u8]) -> List<u8> {
  var latest = copy saves[saves.size - 1]
  match self {
    :latest_save => {}
    :first_save => return saves[0]
    :another_game => return other
    :cut(size) => latest.truncate(size % latest.size)
    :garbled(at) => latest[at % latest.size] ^= 0x10
    :lengthened => latest.push(0)
  }

  latest
}

type Happening =
  | play
  | remove
  | remove_folder
  | make_folder
  | overwrite(Impostor)
  | replace(Impostor)

type Happenings = List<Happening> where it.size <= 8

test "whatever happens to the save, a second later it holds the game or the screen says not" (
  happenings: Happenings,
) with scenarios {
  on_machine(() => {
    finish(start("--save other"), "ds qy")
    make_folder("d")
    player = start("--save d/game")
    var saves: List<List<u8>> = [bytes_of("d/game")], actions = 0, has_folder = true
    var intruder: List<u8>? = none
    for happening in [Happening.play] + happenings {
      var is_sound = actions_in("d/game") == actions
      match happening {
        :play => {
          player.type_text(keys_for(if actions % 2 == 0 { ">" } else { "z" }))
          (actions, is_sound) = (actions + 1, false)
        }
        :remove => if has_folder {
          remove_file("d/game")
          (intruder, is_sound) = (none, false)
        }
        :remove_folder => {
          remove_folder("d")
          (has_folder, intruder, is_sound) = (false, none, false)
        }
        :make_folder => if not has_folder {
          make_folder("d")
          has_folder = true
        }
        :overwrite(impostor) | :replace(impostor) => if has_folder {
          contents = impostor.contents(saves, bytes_of("other"))
          if happening is :replace(_) {
            replace_file("d/game", contents)
          } else {
            overwrite("d/game", contents)
          }

          intruder = if saves.has(contents) { none } else { contents }
          is_sound = is_sound and actions_in("d/game") == actions
        }
      }

      changes = disk_changes()
      wait(1s)
      if is_sound { expect disk_changes() == changes }
      if intruder is some(contents) { expect bytes_of("d/game") == contents }
      expect says_not_saved(player) == (intruder is not none or not has_folder)
      if not says_not_saved(player) {
        expect actions_in("d/game") == actions
        saves.push(bytes_of("d/game"))
      }
    }
  })
}

test "another game that's copied over the save during a slow sync is left alone" with scenarios {
  on_machine(() => {
    finish(start("--save other"), "ds qy")
    player = start_in_hall("--save game")
    set_disk_fault(:slow(1s))
    player.type_text(" ")
    wait(500ms)
    overwrite("game", bytes_of("other"))
    wait(10s)
    expect bytes_of("game") == bytes_of("other") and says_not_saved(player)
  })
}

test "whatever is copied over the save, and whenever, it's left alone or stays a save" (
  impostor: Impostor,
  half_seconds: u8,
) with scenarios {
  on_machine(() => {
    finish(start("--save other"), "ds qy")
    player = start("--save game")
    var saves: List<List<u8>> = [bytes_of("game")]
    press(player, ">", "Moves: 1")
    saves.push(bytes_of("game"))

    // The next save takes three seconds, and this falls in any part of it.
    set_disk_fault(:slow(1s))
    player.type_text(keys_for(">"))
    wait(50ms + 500ms * (Int(half_seconds) % 7))
    contents = impostor.contents(saves, bytes_of("other"))
    overwrite("game", contents)
    for _ in 0..20 {
      wait(500ms)
      expect if saves.has(contents) {
        actions_in("game") is not none
      } else {
        bytes_of("game") == contents
      }
    }

    expect says_not_saved(player) == not saves.has(contents)
    if saves.has(contents) { expect actions_in("game") == 2 }
  })
}
