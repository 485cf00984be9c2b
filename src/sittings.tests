// These tests start the program again and again, on a simulated machine.
import io
import unix
import server/scenarios {
  HostProcess, becomes_true, main_host, read_file_bytes, remove_file, set_disk_fault, start_command,
  wait, write_file,
}
import /test/tty { Display }
import ./disk {
  actions_in, bytes_of, disk_changes, make_folder, overwrite, remove_folder, replace_file,
  usual_save,
}
import ./player {
  finish, kill, on_machine, press, says_not_saved, screen, shows, start, start_in_hall,
}
import ./walkthrough { keys_for, solutions }

test "a signal or the end of the input loses nothing" with scenarios {
  on_machine(() => {
    first = start()
    press(first, ">>", "Moves: 2")
    if each<unix.SignalKind?>(:hup, :term, :int, none) is some(kind) {
      first.signal(kind)
    } else {
      first.close_input()
    }

    expect first.wait_for_exit(1s) is not none
    expect shows(start(), 0, ">>")
  })
}

test "a killed game resumes, and can be restarted and undone" with scenarios {
  on_machine(() => {
    first = start()
    press(first, "{solutions[..2].join("")} ___", "Moves: 3")
    wait(2s)
    kill(first)

    second = start()
    expect shows(second, 2, "___") and screen(second).contains("Moves: 3")
    press(second, "r", "Moves: 0")
    expect shows(second, 2, "")
    press(second, "z", "Moves: 3")
    expect shows(second, 2, "___")
  })
}

test "a kill loses at most a second, even if the keys never stop" with scenarios {
  on_machine(() => {
    first = start()
    press(first, solutions[..2].join(""), "The sweeping hall")
    for _ in 0..30 {
      first.type_text(" ")
      wait(100ms)
    }

    kill(first)
    resumed = screen(start())
    expect any moves in 20..=30 { resumed.contains("Moves: {moves}") }
  })
}

test "with no folder the game isn't saved, until the folder is made" with scenarios {
  on_machine(() => {
    first = start("--save later/game")
    press(first, ">", "Moves: 1")
    expect shows(first, 0, ">") and says_not_saved(first)
    press(first, "q", "Your latest moves aren't saved.")
    first.resize(79, 24)
    press(first, "", "Quit and lose your latest moves? y or n")
    press(first, "n", "Enlarge the window")
    first.resize(80, 24)
    press(first, "", "Moves: 1")
    expect says_not_saved(first)

    write_file("later/other", "")
    press(first, ">", "Moves: 2")
    expect becomes_true(1s, () => not says_not_saved(first))
    finish(first)

    second = start("--save later/game")
    expect shows(second, 0, ">>") and screen(second).contains("Moves: 2")
  })
}

test "q asks at the ending until the game is saved" with scenarios {
  set_time_limit(120s)
  on_machine(() => {
    first = start("--save later/game")
    press(first, "{solutions.join("")} q", "Your latest moves aren't saved.")
    first.resize(79, 24)
    press(first, "", "Quit and lose your latest moves? y or n")
    press(first, "n", "Enlarge the window")
    first.resize(80, 24)
    press(first, "", "You got back to work in 338 moves.")
    expect says_not_saved(first) and not screen(first).contains("Quit?")

    write_file("later/other", "")
    expect becomes_true(1s, () => not says_not_saved(first))
    finish(first, "q")
    expect screen(start("--save later/game")).contains("Your best rooms add up to 338 moves.")
  })
}

test "a save that fails is tried again with no key, and a last failure is told" with scenarios {
  on_machine(() => {
    first = start()
    set_disk_fault(:full)
    press(first, ">", "Not saved")
    set_disk_fault(:ok)
    expect becomes_true(1s, () => not says_not_saved(first))

    set_disk_fault(:full)
    finish(first, "> qy")
    expect first.terminal_output().contains("hand: your latest moves aren't saved: ")
    set_disk_fault(:ok)
    expect shows(start(), 0, ">")
  })
}

test "a save that's removed after the last move is made again at the end" with scenarios {
  on_machine(() => {
    first = start("--save game")
    press(first, ">", "Moves: 1")
    wait(2s)
    remove_file("game")
    finish(first)
    expect shows(start("--save game"), 0, ">")
  })
}

test "a kill or a failing disk at any point never spoils the save" with scenarios {
  on_machine(() => {
    simulate(() => {
      first = start_command("", has_terminal: true)
      first.type_text(keys_for(">"))
      wait(100ms)
      first.type_text(keys_for("> qy"))
      if first.wait_for_exit(60s) is none { kill(first) }
    })

    second = start()
    expect ["", ">", ">>"].any(keys => shows(second, 0, keys))
  })
}

test "a save that's replaced or cut is noticed with no key, and left alone" with scenarios {
  on_machine(() => {
    finish(start("--save other"), "ds qy")
    first = start_in_hall("--save game")
    spoiled = if each(true, false) { bytes_of("other") } else { copy bytes_of("game")[..100] }
    overwrite("game", spoiled)
    wait(1s)
    expect says_not_saved(first)
    press(first, "q", "Your latest moves aren't saved.")
    expect bytes_of("game") == spoiled

    remove_file("game")
    wait(1s)
    expect screen(first).contains("Your game is saved.")
    finish(first, "y")

    second = start("--save game")
    expect shows(second, 2, "")
    press(second, "m", "best 21")
    expect screen(second).contains("best 35")
  })
}

test "q asks at the ending once the save's folder has been removed" with scenarios {
  set_time_limit(120s)
  on_machine(() => {
    make_folder("d")
    first = start("--save d/game")
    press(first, solutions.join(""), "You got back to work")
    wait(1s)
    remove_folder("d")
    wait(1s)
    expect says_not_saved(first)
    press(first, "q", "Your latest moves aren't saved.")
    press(first, "n", "You got back to work")

    make_folder("d")
    expect becomes_true(1s, () => not says_not_saved(first))
    finish(first, "q")
    expect screen(start("--save d/game")).contains("Your best rooms add up to 338 moves.")
  })
}

test "an idle game writes nothing, until its save is removed" with scenarios {
  on_machine(() => {
    first = start_in_hall("--save game")
    changes = disk_changes()
    wait(5s)
    expect disk_changes() == changes

    remove_file("game")
    wait(2s)
    expect not first.terminal_output().contains("Not saved")
    kill(first)
    second = start("--save game")
    expect shows(second, 2, "") and screen(second).contains("Moves: 0")
  })
}

// What another program may put in the save's place.
type Impostor = latest_save | first_save | another_game | cut(u8) | garbled(u8) | lengthened

type Happening =
  | play
  | remove
  | remove_folder
  | make_folder
  | overwrite(Impostor)
  | replace(Impostor)

type Happenings = List<Happening> where it.size <= 8

// `saves` has this game's saves so far, oldest first.
fn Impostor.contents(self, saves: [List<u8>], other: [u8]) -> List<u8> {
  var latest = copy saves[saves.size - 1]
  match self {
    :latest_save => {}
    :first_save => return saves[0]
    :another_game => return other
    :cut(size) => latest.truncate(size % latest.size)
    :garbled(at) => latest[at % latest.size] ^= 0x10
    :lengthened => latest.push(0)
  }

  latest
}

test "whatever happens to the save, a second later it holds the game or the screen says not" (
  happenings: Happenings,
) with scenarios {
  on_machine(() => {
    finish(start("--save other"), "ds qy")
    make_folder("d")
    player = start("--save d/game")
    var saves: List<List<u8>> = [bytes_of("d/game")], actions = 0, has_folder = true
    var intruder: List<u8>? = none
    for happening in [Happening.play] + happenings {
      var is_sound = actions_in("d/game") == actions
      match happening {
        :play => {
          player.type_text(keys_for(if actions % 2 == 0 { ">" } else { "z" }))
          (actions, is_sound) = (actions + 1, false)
        }
        :remove => if has_folder {
          remove_file("d/game")
          (intruder, is_sound) = (none, false)
        }
        :remove_folder => {
          remove_folder("d")
          (has_folder, intruder, is_sound) = (false, none, false)
        }
        :make_folder => if not has_folder {
          make_folder("d")
          has_folder = true
        }
        :overwrite(impostor) | :replace(impostor) => if has_folder {
          contents = impostor.contents(saves, bytes_of("other"))
          if happening is :replace(_) {
            replace_file("d/game", contents)
          } else {
            overwrite("d/game", contents)
          }

          intruder = if saves.has(contents) { none } else { contents }
          is_sound = is_sound and actions_in("d/game") == actions
        }
      }

      changes = disk_changes()
      wait(1s)
      if is_sound { expect disk_changes() == changes }
      if intruder is some(contents) { expect bytes_of("d/game") == contents }
      expect says_not_saved(player) == (intruder is not none or not has_folder)
      if not says_not_saved(player) {
        expect actions_in("d/game") == actions
        saves.push(bytes_of("d/game"))
      }
    }
  })
}

test "another game that's copied over the save during a slow sync is left alone" with scenarios {
  on_machine(() => {
    finish(start("--save other"), "ds qy")
    player = start_in_hall("--save game")
    set_disk_fault(:slow(1s))
    player.type_text(" ")
    wait(500ms)
    overwrite("game", bytes_of("other"))
    wait(10s)
    expect bytes_of("game") == bytes_of("other") and says_not_saved(player)
  })
}

test "whatever is copied over the save, and whenever, it's left alone or stays a save" (
  impostor: Impostor,
  half_seconds: u8,
) with scenarios {
  on_machine(() => {
    finish(start("--save other"), "ds qy")
    player = start("--save game")
    var saves: List<List<u8>> = [bytes_of("game")]
    press(player, ">", "Moves: 1")
    saves.push(bytes_of("game"))

    // The next save takes three seconds, and this falls in any part of it.
    set_disk_fault(:slow(1s))
    player.type_text(keys_for(">"))
    wait(50ms + 500ms * (Int(half_seconds) % 7))
    contents = impostor.contents(saves, bytes_of("other"))
    overwrite("game", contents)
    for _ in 0..20 {
      wait(500ms)
      expect if saves.has(contents) {
        actions_in("game") is not none
      } else {
        bytes_of("game") == contents
      }
    }

    expect says_not_saved(player) == not saves.has(contents)
    if saves.has(contents) { expect actions_in("game") == 2 }
  })
}

fn resume_in_hall(sync_time: Duration) -> HostProcess {
  finish(start_in_hall("--save game"))
  set_disk_fault(:slow(sync_time))
  start("--save game")
}

fn screen_on_resuming() -> Text {
  set_disk_fault(:ok)
  screen(start("--save game"))
}

test "q says that moves aren't saved until a slow disk has caught up" with scenarios {
  on_machine(() => {
    player = resume_in_hall(1s)
    player.type_text("   ")
    wait(10ms)
    expect screen(player).contains("Moves: 3")
    wait(1.5s)
    press(player, "q", "Quit?")
    expect screen(player).contains("Your latest moves aren't saved.") and says_not_saved(player)

    wait(10s)
    expect screen(player).contains("Your game is saved.") and not says_not_saved(player)
    kill(player)
    expect screen_on_resuming().contains("Moves: 3")
  })
}

test "a closed terminal or SIGTERM waits for a slow disk" with scenarios {
  on_machine(() => {
    player = resume_in_hall(3s)
    for presses in 1..=10 {
      player.type_text(" ")
      wait(if presses < 10 { 250ms } else { 100ms })
    }

    player.signal(each(unix.SignalKind.hup, :term))
    expect player.wait_for_exit(30s) is not none
    expect screen_on_resuming().contains("Moves: 10")
  })
}

test "SIGTERM waits 30 seconds for the disk, and quitting as long as it takes" with scenarios {
  on_machine(() => {
    player = resume_in_hall(20s)
    press(player, "_", "Moves: 1")
    is_quitting = each(true, false)
    if is_quitting { player.type_text("qy") } else { player.signal(:term) }
    expect player.wait_for_exit(29s) is none
    expect (player.wait_for_exit(2s) is none) == is_quitting
    if is_quitting { expect player.wait_for_exit(30s) == 0 }
    expect player.terminal_output().contains("hand: your latest moves aren't saved") != is_quitting
    expect screen_on_resuming().contains(if is_quitting { "Moves: 1" } else { "The sweeping hall" })
  })
}

test "while the last save lags, the screen says so, and no key cuts it short" with scenarios {
  on_machine(() => {
    player = resume_in_hall(1s)
    player.type_text(" qy")
    wait(1s)
    waiting = screen(player)
    expect says_not_saved(player) and waiting.contains("Waiting for the disk")

    player.type_text(each("\x03", "\x1a", " ", "qy"))
    wait(1s)
    expect screen(player) == waiting and player.wait_for_exit(2s) == 0
    expect screen_on_resuming().contains("Moves: 1")
  })
}

// Someone who watches the screen, and asks at every moment what a kill would lose.
type Witness {
  player: HostProcess,
  display: Display = Display(),
  move_times: List<MonotonicTime> = [],
  removed_at: MonotonicTime? = none,
  has_seen_not_saved: Bool = false,
}

// This is asked so often that it only plays the output that's new.
fn Witness.sees(edit self, text: Str) -> Bool {
  @display.play(@player.terminal_output().bytes[@display.bytes_played..])
  @display.text().contains(text)
}

fn Witness.watch(edit self, time: Duration) {
  for _ in 0..time.ms() / 50 {
    wait(50ms)
    if @player.exit_code() is not none { return }

    is_told = @sees("Not saved")
    @has_seen_not_saved = @has_seen_not_saved or is_told
    second_ago = Clock.monotonic() - 1s
    if is_told or (@removed_at is some(then) and then > second_ago) { continue }
    expect (actions_in(usual_save.display()) else 0)
      >= @move_times.count(then => then <= second_ago)
  }
}

// Steps and undoes by turns. The screen has to answer at once, whatever the disk is doing.
fn Witness.move(edit self) {
  is_step = @move_times.size % 2 == 0
  @player.type_text(keys_for(if is_step { ">" } else { "z" }))
  @move_times.push(Clock.monotonic())
  @watch(50ms)
  expect @sees(if is_step { "Moves: 1" } else { "Moves: 0" })
}

table DiskSpeed | sync_time: Duration {
  quick         | 10ms
  fair          | 100ms
  sluggish      | 300ms
  slow          | 1s
  crawling      | 3s
}

type Farewell = quit | ctrl_c | hang_up | terminate

// Each is followed by a rest of up to a second and a half.
type Deed = move(u8) | remove(u8) | rename(u8)
type Deeds = List<Deed> where it.size <= 8

test "on a disk of any speed, a kill loses at most a second unless the screen says so" (
  speed: DiskSpeed,
  deeds: Deeds,
  farewell: Farewell,
) with scenarios {
  set_time_limit(120s)
  on_machine(() => {
    var witness = Witness { player: start() }
    set_disk_fault(:slow(speed.sync_time))
    for deed in deeds {
      match deed {
        :move(_) => witness.move()
        :remove(_) | :rename(_) => if read_file_bytes(usual_save.display()) is not none {
          main_host().run_function(() => {
            if deed is :remove(_) {
              io.remove(usual_save, durable: false)
            } else {
              io.rename(usual_save, "aside", durable: false)
            }
          })

          witness.removed_at = Clock.monotonic()
        }
      }

      (:move(rest) | :remove(rest) | :rename(rest)) = deed
      witness.watch(50ms * (Int(rest) % 31))
    }

    witness.move()
    is_untouched = witness.removed_at is none
    if speed.sync_time <= 100ms and is_untouched { expect not witness.has_seen_not_saved }
    match farewell {
      :quit => witness.player.type_text("qy")
      :ctrl_c => witness.player.type_text("\x03")
      :hang_up => witness.player.signal(:hup)
      :terminate => witness.player.signal(:term)
    }

    witness.watch(30s)
    expect witness.player.exit_code() is not none
    expect actions_in(usual_save.display()) == witness.move_times.size
    if speed == :quick and is_untouched { expect not witness.has_seen_not_saved }
  })
}
