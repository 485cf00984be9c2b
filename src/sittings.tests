// These tests start the program again and again, on a simulated machine.
import file_details
import io
import unix
import server/scenarios {
  CommandResult, HostProcess, becomes_true, main_host, read_file, read_file_bytes, remove_file,
  run_command, set_disk_fault, start_command, wait, write_file,
}
import /test/tty { Display }
import ./disk {
  actions_in, bytes_of, disk_changes, make_folder, overwrite, remove_folder, replace_file,
  usual_save,
}
import ./factory
import ./player {
  finish, kill, on_machine, press, says_not_saved, screen, shows, start, start_in_hall,
}
import ./save_format
import ./walkthrough { keys_for, solutions }

test "a game resumes with its history, and without a half-made swap or a warning" with scenarios {
  on_machine(() => {
    first = start()
    press(first, ">> ds v w q", "Your game is saved.")
    finish(first, "y")

    second = start()
    expect shows(second, 0, ">> ds v") and screen(second).contains("Moves: 4")
    expect not screen(second).contains("Swap the")
    press(second, "zzzz", "Moves: 0")
    expect shows(second, 0, "")
    press(second, "z", "There's nothing to undo.")
    press(second, "de", "unable to move")
    finish(second, "\x03", exit_code: 130)

    third = start()
    expect not screen(third).contains("unable to move")
    press(third, "yz", "There's nothing to undo.")
    expect shows(third, 0, "")
  })
}

test "a finished game resumes at the ending, with its bests and its rooms" with scenarios {
  set_time_limit(120s)
  on_machine(() => {
    finish(start(), "> r {solutions.join("")} q")
    player = start()
    expect screen(player).contains("You got back to work in 340 moves.")
    expect screen(player).contains("Your best rooms add up to 338 moves.")
    press(player, "z", "Moves: 92 (best 93)")
    press(player, "m5", "Moves: 0 (best 29)")
    expect shows(player, 4, "")
  })
}

test "a ] drops a half-chosen swap, and is saved with the rest of the play" with scenarios {
  on_machine(() => {
    first = start()
    press(first, ">> d", "Swap the east socket")
    press(first, "]", "Moves: 3")
    expect shows(first, 0, ">> ds") and not screen(first).contains("Swap the")
    press(first, "m [", "not reached")
    wait(1s)
    expect screen(first).contains("not reached")
    finish(first, "\x1b v qy")

    second = start()
    expect shows(second, 0, ">> ds v") and screen(second).contains("Moves: 4")
    press(second, "zz", "Moves: 2")
    expect shows(second, 0, ">>")
  })
}

// What the program wrote before it had [ and ], after two rooms of the walkthrough and three waits.
fn save_from_before_turning() -> List<u8> {
  save_format.recorded(
    "00000000000001c800b592c6c4c14bddc06f72c14bddc06f72c1a3e382257fc090c17ee6c05d23c17ee6c06f"
      + "72c14bddc05d23c14bddc05d23c14bddc05d23c1a3e382257fc090c17ee6c05d23c17ee6c0eb49c1a3e38225"
      + "7fc090c0fab4c17ee6c06f72c14bddc0eb49c14bddc06f72c14bddc06f72c14bddc06f72c14bddc06f72c14b"
      + "ddc06f72c14bddc06f72c14bddc06f72c14bddc0eb49c14bddc06f72c14bddc0eb49c14bddc0eb49c14bddc0"
      + "6f72c1a3e382257fc090c17ee6c047a3c17ee6c0eb49c14bddc047a3c1a3e382257fc090c17ee6c047a3c17e"
      + "e6c0eb49c1a3e382257fc090c17ee6c06f72c17ee6c0eb49c14bddc0eb49c14bddc0eb49c14bddc0eb49c08e"
      + "c5c14bddc06f72c08ec5c14bddc06f72c14bddc0eb49c08ec5c14bddc06f72c14bddc06f72c14bddc0eb49c1"
      + "4bddc0eb49c14bddc0eb49c14bddc0eb49c1a3e382257fc090c17ee6c06f72c17ee6c047a3c14bddc047a3c1"
      + "a3e382257fc090c17ee6c05d23c17ee6c047a3c1a3e382257fc090c0fab4c17ee6c047a3c14bddc047a3c14b"
      + "ddc047a3c14bddc047a3c14bddc05d23c14bddc047a3c14bddc047a3c14bddc0eb49c14bddc0eb49c14bddc0"
      + "47a3c14bddc047a3c14bddc047a3c14bddc047a3c08ec5c08ec5c08ec5"
  )
}

test "an earlier release's save resumes, with its history and bests, and grows" with scenarios {
  on_machine(() => {
    write_file("game", save_from_before_turning())
    first = start("--save game")
    expect shows(first, 2, "___") and screen(first).contains("Moves: 3")
    press(first, "m", "best 21")
    expect screen(first).contains("best 35")
    finish(first, "m {each("", "_ z")} ] qy")

    second = start("--save game")
    expect shows(second, 2, "___ wd ws wa") and screen(second).contains("Moves: 4")
    press(second, "zzzzz", "Moves: 34 (best 35)")
    expect screen(second).contains("The sorting line")
  })
}

test "a signal or the end of the input loses nothing" with scenarios {
  on_machine(() => {
    first = start()
    press(first, ">>", "Moves: 2")
    if each<unix.SignalKind?>(:hup, :term, :int, none) is some(kind) {
      first.signal(kind)
    } else {
      first.close_input()
    }

    expect first.wait_for_exit(1s) is not none
    expect shows(start(), 0, ">>")
  })
}

test "the save is under XDG_STATE_HOME, or else HOME, unless --save names it" with scenarios {
  (arguments, path) = each(
    ("", "/home/kim/.local/state/hand/save"),
    ("XDG_STATE_HOME=", "/home/kim/.local/state/hand/save"),
    ("XDG_STATE_HOME=/var/kim/state", "/var/kim/state/hand/save"),
    ("XDG_STATE_HOME=/var/kim/state --save mine", "mine"),
  )
  on_machine(() => {
    finish(start(arguments), "> qy")
    expect main_host().edit_disk(disk => disk.files.size) == 1
    expect shows(start("--save {path}"), 0, ">")
  })
}

test "with no home, the game can be played but isn't saved" with scenarios {
  on_machine(() => {
    player = start("HOME=")
    press(player, ">", "Moves: 1")
    expect says_not_saved(player)
    finish(player)
  })
}

fn refusal(name: Str, reason: Str) -> CommandResult {
  CommandResult { exit_code: 1, stderr: "hand: \"{name}\": {reason}\n" }
}

test "a file that isn't a save, or is damaged, is named and left alone" with scenarios {
  on_machine(() => {
    write_file("notes", "hello")
    expect run_command("--save notes") == refusal("notes", "it isn't a save of this game")
    expect read_file("notes") == "hello"

    finish(start("--save real"), ">> ds vvv qy")
    var changed = read_file_bytes("real") else panic("it was saved")
    changed[changed.size / 2] ^= 1
    write_file("real", changed)
    expect run_command("--save real") == refusal("real", "the save is damaged")
    expect read_file_bytes("real") == changed
  })
}

test "a killed game resumes, and can be restarted and undone" with scenarios {
  on_machine(() => {
    first = start()
    press(first, "{solutions[..2].join("")} ___", "Moves: 3")
    wait(2s)
    kill(first)

    second = start()
    expect shows(second, 2, "___") and screen(second).contains("Moves: 3")
    press(second, "r", "Moves: 0")
    expect shows(second, 2, "")
    press(second, "z", "Moves: 3")
    expect shows(second, 2, "___")
  })
}

test "a kill loses at most a second, even if the keys never stop" with scenarios {
  on_machine(() => {
    first = start()
    press(first, solutions[..2].join(""), "The sweeping hall")
    for _ in 0..30 {
      first.type_text(" ")
      wait(100ms)
    }

    kill(first)
    resumed = screen(start())
    expect any moves in 20..=30 { resumed.contains("Moves: {moves}") }
  })
}

test "a second copy is refused a save that's in use, but can have another" with scenarios {
  on_machine(() => {
    first = start("--save one")
    in_use = refusal("one", "another copy of the game is using it")
    expect run_command("--save one") == in_use
    press(first, ">", "Moves: 1")
    expect run_command("--save one") == in_use
    expect shows(start("--save two"), 0, "")

    wait(2s)
    kill(first)
    expect shows(start("--save one"), 0, ">")
  })
}

test "of copies that start at once with no save, just one plays" with scenarios {
  on_machine(() => {
    players = List.filled_by(3, _ => start_command("", has_terminal: true))
    wait(2s)
    expect players.count(player => player.exit_code() == 1) == 2
    expect players.count(player => screen(player).contains("Moves: 0")) == 1
  })
}

test "with no folder the game isn't saved, until the folder is made" with scenarios {
  on_machine(() => {
    first = start("--save later/game")
    press(first, ">", "Moves: 1")
    expect shows(first, 0, ">") and says_not_saved(first)
    press(first, "q", "Your latest moves aren't saved.")
    first.resize(79, 24)
    press(first, "", "Quit and lose your latest moves? y or n")
    press(first, "n", "Enlarge the window")
    first.resize(80, 24)
    press(first, "", "Moves: 1")
    expect says_not_saved(first)

    write_file("later/other", "")
    press(first, ">", "Moves: 2")
    expect becomes_true(1s, () => not says_not_saved(first))
    finish(first)

    second = start("--save later/game")
    expect shows(second, 0, ">>") and screen(second).contains("Moves: 2")
  })
}

test "q asks at the ending until the game is saved" with scenarios {
  set_time_limit(120s)
  on_machine(() => {
    first = start("--save later/game")
    press(first, "{solutions.join("")} q", "Your latest moves aren't saved.")
    first.resize(79, 24)
    press(first, "", "Quit and lose your latest moves? y or n")
    press(first, "n", "Enlarge the window")
    first.resize(80, 24)
    press(first, "", "You got back to work in 338 moves.")
    expect says_not_saved(first) and not screen(first).contains("Quit?")

    write_file("later/other", "")
    expect becomes_true(1s, () => not says_not_saved(first))
    finish(first, "q")
    expect screen(start("--save later/game")).contains("Your best rooms add up to 338 moves.")
  })
}

test "a save that fails is tried again with no key, and a last failure is told" with scenarios {
  on_machine(() => {
    first = start()
    set_disk_fault(:full)
    press(first, ">", "Not saved")
    set_disk_fault(:ok)
    expect becomes_true(1s, () => not says_not_saved(first))

    set_disk_fault(:full)
    finish(first, "> qy")
    expect first.terminal_output().contains("hand: your latest moves aren't saved: ")
    set_disk_fault(:ok)
    expect shows(start(), 0, ">")
  })
}

test "a save that's removed after the last move is made again at the end" with scenarios {
  on_machine(() => {
    first = start("--save game")
    press(first, ">", "Moves: 1")
    wait(2s)
    remove_file("game")
    finish(first)
    expect shows(start("--save game"), 0, ">")
  })
}

test "a kill or a failing disk at any point never spoils the save" with scenarios {
  on_machine(() => {
    simulate(() => {
      first = start_command("", has_terminal: true)
      first.type_text(keys_for(">"))
      wait(100ms)
      first.type_text(keys_for("> qy"))
      if first.wait_for_exit(60s) is none { kill(first) }
    })

    second = start()
    expect ["", ">", ">>"].any(keys => shows(second, 0, keys))
  })
}

test "a save that's replaced or cut is noticed with no key, and left alone" with scenarios {
  on_machine(() => {
    finish(start("--save other"), "ds qy")
    first = start_in_hall("--save game")
    spoiled = if each(true, false) { bytes_of("other") } else { copy bytes_of("game")[..100] }
    overwrite("game", spoiled)
    wait(1s)
    expect says_not_saved(first)
    press(first, "q", "Your latest moves aren't saved.")
    expect bytes_of("game") == spoiled

    remove_file("game")
    wait(1s)
    expect screen(first).contains("Your game is saved.")
    finish(first, "y")

    second = start("--save game")
    expect shows(second, 2, "")
    press(second, "m", "best 21")
    expect screen(second).contains("best 35")
  })
}

test "q asks at the ending once the save's folder has been removed" with scenarios {
  set_time_limit(120s)
  on_machine(() => {
    make_folder("d")
    first = start("--save d/game")
    press(first, solutions.join(""), "You got back to work")
    wait(1s)
    remove_folder("d")
    wait(1s)
    expect says_not_saved(first)
    press(first, "q", "Your latest moves aren't saved.")
    press(first, "n", "You got back to work")

    make_folder("d")
    expect becomes_true(1s, () => not says_not_saved(first))
    finish(first, "q")
    expect screen(start("--save d/game")).contains("Your best rooms add up to 338 moves.")
  })
}

test "an idle game writes nothing, until its save is removed" with scenarios {
  on_machine(() => {
    first = start_in_hall("--save game")
    changes = disk_changes()
    wait(5s)
    expect disk_changes() == changes

    remove_file("game")
    wait(2s)
    expect not first.terminal_output().contains("Not saved")
    kill(first)
    second = start("--save game")
    expect shows(second, 2, "") and screen(second).contains("Moves: 0")
  })
}

// What another program may put in the save's place.
type Impostor = latest_save | first_save | another_game | cut(u8) | garbled(u8) | lengthened

type Happening =
  | play
  | remove
  | remove_folder
  | make_folder
  | overwrite(Impostor)
  | replace(Impostor)

type Happenings = List<Happening> where it.size <= 8

// `saves` has this game's saves so far, oldest first.
fn Impostor.contents(self, saves: [List<u8>], other: [u8]) -> List<u8> {
  var latest = copy saves[saves.size - 1]
  match self {
    :latest_save => {}
    :first_save => return saves[0]
    :another_game => return other
    :cut(size) => latest.truncate(size % latest.size)
    :garbled(at) => latest[at % latest.size] ^= 0x10
    :lengthened => latest.push(0)
  }

  latest
}

test "whatever happens to the save, a second later it holds the game or the screen says not" (
  happenings: Happenings,
) with scenarios {
  on_machine(() => {
    finish(start("--save other"), "ds qy")
    make_folder("d")
    player = start("--save d/game")
    var saves: List<List<u8>> = [bytes_of("d/game")], actions = 0, has_folder = true
    var intruder: List<u8>? = none
    for happening in [Happening.play] + happenings {
      var is_sound = actions_in("d/game") == actions
      match happening {
        :play => {
          player.type_text(keys_for(if actions % 2 == 0 { ">" } else { "z" }))
          (actions, is_sound) = (actions + 1, false)
        }
        :remove => if has_folder {
          remove_file("d/game")
          (intruder, is_sound) = (none, false)
        }
        :remove_folder => {
          remove_folder("d")
          (has_folder, intruder, is_sound) = (false, none, false)
        }
        :make_folder => if not has_folder {
          make_folder("d")
          has_folder = true
        }
        :overwrite(impostor) | :replace(impostor) => if has_folder {
          contents = impostor.contents(saves, bytes_of("other"))
          if happening is :replace(_) {
            replace_file("d/game", contents)
          } else {
            overwrite("d/game", contents)
          }

          intruder = if saves.has(contents) { none } else { contents }
          is_sound = is_sound and actions_in("d/game") == actions
        }
      }

      changes = disk_changes()
      wait(1s)
      if is_sound { expect disk_changes() == changes }
      if intruder is some(contents) { expect bytes_of("d/game") == contents }
      expect says_not_saved(player) == (intruder is not none or not has_folder)
      if not says_not_saved(player) {
        expect actions_in("d/game") == actions
        saves.push(bytes_of("d/game"))
      }
    }
  })
}

test "another game that's copied over the save during a slow sync is left alone" with scenarios {
  on_machine(() => {
    finish(start("--save other"), "ds qy")
    player = start_in_hall("--save game")
    set_disk_fault(:slow(1s))
    player.type_text(" ")
    wait(500ms)
    overwrite("game", bytes_of("other"))
    wait(10s)
    expect bytes_of("game") == bytes_of("other") and says_not_saved(player)
  })
}

test "whatever is copied over the save, and whenever, it's left alone or stays a save" (
  impostor: Impostor,
  half_seconds: u8,
) with scenarios {
  on_machine(() => {
    finish(start("--save other"), "ds qy")
    player = start("--save game")
    var saves: List<List<u8>> = [bytes_of("game")]
    press(player, ">", "Moves: 1")
    saves.push(bytes_of("game"))

    // The next save takes three seconds, and this falls in any part of it.
    set_disk_fault(:slow(1s))
    player.type_text(keys_for(">"))
    wait(50ms + 500ms * (Int(half_seconds) % 7))
    contents = impostor.contents(saves, bytes_of("other"))
    overwrite("game", contents)
    for _ in 0..20 {
      wait(500ms)
      expect if saves.has(contents) {
        actions_in("game") is not none
      } else {
        bytes_of("game") == contents
      }
    }

    expect says_not_saved(player) == not saves.has(contents)
    if saves.has(contents) { expect actions_in("game") == 2 }
  })
}

fn resume_in_hall(sync_time: Duration) -> HostProcess {
  finish(start_in_hall("--save game"))
  set_disk_fault(:slow(sync_time))
  start("--save game")
}

fn screen_on_resuming() -> Text {
  set_disk_fault(:ok)
  screen(start("--save game"))
}

test "q says that moves aren't saved until a slow disk has caught up" with scenarios {
  on_machine(() => {
    player = resume_in_hall(1s)
    player.type_text("   ")
    wait(10ms)
    expect screen(player).contains("Moves: 3")
    wait(1.5s)
    press(player, "q", "Quit?")
    expect screen(player).contains("Your latest moves aren't saved.") and says_not_saved(player)

    wait(10s)
    expect screen(player).contains("Your game is saved.") and not says_not_saved(player)
    kill(player)
    expect screen_on_resuming().contains("Moves: 3")
  })
}

test "a closed terminal or SIGTERM waits for a slow disk" with scenarios {
  on_machine(() => {
    player = resume_in_hall(3s)
    for presses in 1..=10 {
      player.type_text(" ")
      wait(if presses < 10 { 250ms } else { 100ms })
    }

    player.signal(each(unix.SignalKind.hup, :term))
    expect player.wait_for_exit(30s) is not none
    expect screen_on_resuming().contains("Moves: 10")
  })
}

test "SIGTERM waits 30 seconds for the disk, and quitting as long as it takes" with scenarios {
  on_machine(() => {
    player = resume_in_hall(20s)
    press(player, "_", "Moves: 1")
    is_quitting = each(true, false)
    if is_quitting { player.type_text("qy") } else { player.signal(:term) }
    expect player.wait_for_exit(29s) is none
    expect (player.wait_for_exit(2s) is none) == is_quitting
    if is_quitting { expect player.wait_for_exit(30s) == 0 }
    expect player.terminal_output().contains("hand: your latest moves aren't saved") != is_quitting
    expect screen_on_resuming().contains(if is_quitting { "Moves: 1" } else { "The sweeping hall" })
  })
}

test "while the last save lags, the screen says so, and no key cuts it short" with scenarios {
  on_machine(() => {
    player = resume_in_hall(1s)
    player.type_text(" qy")
    wait(1s)
    waiting = screen(player)
    expect says_not_saved(player) and waiting.contains("Waiting for the disk")

    player.type_text(each("\x03", "\x1a", " ", "qy"))
    wait(1s)
    expect screen(player) == waiting and player.wait_for_exit(2s) == 0
    expect screen_on_resuming().contains("Moves: 1")
  })
}

// Someone who watches the screen, and asks at every moment what a kill would lose.
type Witness {
  player: HostProcess,
  display: Display = Display(),
  move_times: List<MonotonicTime> = [],
  removed_at: MonotonicTime? = none,
  has_seen_not_saved: Bool = false,
}

// This is asked so often that it only plays the output that's new.
fn Witness.sees(edit self, text: Str) -> Bool {
  @display.play(@player.terminal_output().bytes[@display.bytes_played..])
  @display.text().contains(text)
}

fn Witness.watch(edit self, time: Duration) {
  for _ in 0..time.ms() / 50 {
    wait(50ms)
    if @player.exit_code() is not none { return }

    is_told = @sees("Not saved")
    @has_seen_not_saved = @has_seen_not_saved or is_told
    second_ago = Clock.monotonic() - 1s
    if is_told or (@removed_at is some(then) and then > second_ago) { continue }
    expect (actions_in(usual_save.display()) else 0)
      >= @move_times.count(then => then <= second_ago)
  }
}

// Steps and undoes by turns. The screen has to answer at once, whatever the disk is doing.
fn Witness.move(edit self) {
  is_step = @move_times.size % 2 == 0
  @player.type_text(keys_for(if is_step { ">" } else { "z" }))
  @move_times.push(Clock.monotonic())
  @watch(50ms)
  expect @sees(if is_step { "Moves: 1" } else { "Moves: 0" })
}

table DiskSpeed | sync_time: Duration {
  quick         | 10ms
  fair          | 100ms
  sluggish      | 300ms
  slow          | 1s
  crawling      | 3s
}

type Farewell = quit | ctrl_c | hang_up | terminate

// Each is followed by a rest of up to a second and a half.
type Deed = move(u8) | remove(u8) | rename(u8)
type Deeds = List<Deed> where it.size <= 8

test "on a disk of any speed, a kill loses at most a second unless the screen says so" (
  speed: DiskSpeed,
  deeds: Deeds,
  farewell: Farewell,
) with scenarios {
  set_time_limit(120s)
  on_machine(() => {
    var witness = Witness { player: start() }
    set_disk_fault(:slow(speed.sync_time))
    for deed in deeds {
      match deed {
        :move(_) => witness.move()
        :remove(_) | :rename(_) => if read_file_bytes(usual_save.display()) is not none {
          main_host().run_function(() => {
            if deed is :remove(_) {
              io.remove(usual_save, durable: false)
            } else {
              io.rename(usual_save, "aside", durable: false)
            }
          })

          witness.removed_at = Clock.monotonic()
        }
      }

      (:move(rest) | :remove(rest) | :rename(rest)) = deed
      witness.watch(50ms * (Int(rest) % 31))
    }

    witness.move()
    is_untouched = witness.removed_at is none
    if speed.sync_time <= 100ms and is_untouched { expect not witness.has_seen_not_saved }
    match farewell {
      :quit => witness.player.type_text("qy")
      :ctrl_c => witness.player.type_text("\x03")
      :hang_up => witness.player.signal(:hup)
      :terminate => witness.player.signal(:term)
    }

    witness.watch(30s)
    expect witness.player.exit_code() is not none
    expect actions_in(usual_save.display()) == witness.move_times.size
    if speed == :quick and is_untouched { expect not witness.has_seen_not_saved }
  })
}

// Sends the pieces with this gap between them, and waits until the last has been read as a key.
fn type_slowly(player: HostProcess, pieces: [Str], gap: Duration) {
  for index, piece in pieces {
    if index > 0 { wait(gap) }
    player.type_text(keys_for(piece))
  }

  wait(2s)
}

test "an arrow whose Esc comes early doesn't turn the fingers" with scenarios {
  on_machine(() => {
    player = start()
    type_slowly(player, [">> \x1b", "[C"], each(80ms, 300ms))
    expect shows(player, 0, ">>") and screen(player).contains("Moves: 2")
  })
}

test "a [ turns the fingers a second after an Esc, or after another key" with scenarios {
  on_machine(() => {
    player = start()
    if each(true, false) {
      type_slowly(player, [">> \x1b", "["], 1s)
    } else {
      type_slowly(player, [">", "\x1b", ">", "["], 100ms)
    }

    expect shows(player, 0, ">> dw") and screen(player).contains("Moves: 3")
  })
}

test "a key that comes apart after its [ doesn't choose a room" with scenarios {
  on_machine(() => {
    player = start()
    type_slowly(player, [">> m \x1b[", "1;5C"], 80ms)
    expect screen(player).contains("not reached")
    press(player, "m", "Moves: 2")
  })
}

// Keys that a terminal sends as several bytes.
table LongKey | bytes: Str {
  up          | tty.up
  right       | tty.right
  keypad_left | "\x1bOD"
  ctrl_right  | "\x1b[1;5C"
  delete      | "\x1b[3~"
  f5          | "\x1b[15~"
}

// What may be under way when the key is pressed.
table Situation | keys: Str {
  in_play       | ""
  half_swap     | "d"
  warning       | "df"
  help          | "?"
  room_list     | "m"
  question      | "q"
}

type Lag = Int where 0 <= it <= 499

test "a key whose bytes come within half a second makes its own move or none" (
  situation: Situation,
  key: LongKey,
  split: u8,
  lag: Lag,
) with scenarios {
  on_machine(() => {
    (prompt, lagging) = (start("--save prompt"), start("--save lagging"))
    type_slowly(prompt, [">> {situation.keys}", key.bytes], 1s)
    type_slowly(lagging, [">> {situation.keys}"], 1s)
    at = 1 + Int(split) % (key.bytes.size - 1)
    type_slowly(lagging, [key.bytes[..at], key.bytes[at..]], Duration.from_ms(lag))
    expect actions_in("lagging") == 2 or bytes_of("lagging") == bytes_of("prompt")
  })
}

fn leave_link(path: Path, target: Path) {
  main_host().run_function(() => {
    io.rename(path, target)
    file_details.make_symlink(target, path)
  })
}

fn is_link(path: Path) -> Bool {
  main_host().run_function(() => file_details.metadata(path, follow: false)?.kind == :link)
}

test "a save that's moved elsewhere is resumed and saved through a link" with scenarios {
  on_machine(() => {
    finish(start_in_hall(""))
    make_folder("/sync")
    leave_link(usual_save, "/sync/save")

    player = start()
    expect shows(player, 2, "") and not says_not_saved(player)
    finish(player, "_ qy")
    expect not player.terminal_output().contains("hand:") and is_link(usual_save)
    expect screen(start("--save /sync/save")).contains("Moves: 1")
  })
}

test "wherever the save is, a link to it or its folder works as the file itself does"
    with scenarios {
  (arguments, folder, path) = each<(Str, Path, Path)>(
    ("", "/home/kim/.local/state/hand", usual_save),
    ("XDG_STATE_HOME=/var/kim", "/var/kim/hand", "/var/kim/hand/save"),
    ("--save /games/save", "/games", "/games/save"),
  )
  on_machine(() => {
    make_folder("/games")
    finish(start(arguments), "> qy")
    (link, target, above) = each<(Path, Path, Path)>(
      (path, "/sync/hand/save", "/sync/hand"),
      (folder, "/sync/hand", "/sync"),
    )
    make_folder(above)
    leave_link(link, target)

    player = start(arguments)
    press(player, ">", "Moves: 2")
    expect run_command("--save /sync/hand/save").stderr.contains("another copy")
    if each(false, true) { remove_file("/sync/hand/save") }
    wait(1s)
    expect actions_in("/sync/hand/save") == 2 and is_link(link)
    finish(player)
    expect not player.terminal_output().contains("Not saved")
    expect main_host().edit_disk(disk => disk.files.size) == 1
  })
}

test "Ctrl-H undoes a move, in play and at the ending" with scenarios {
  set_time_limit(120s)
  on_machine(() => {
    first = start("--save one")
    press(first, ">> \x08", "Moves: 1")
    expect shows(first, 0, ">") and not screen(first).contains(factory.start().room().hint[..20])

    second = start("--save two")
    press(second, solutions.join(""), "You got back to work")
    press(second, "\x08", "Moves: 92 (best 93)")
    expect shows(second, 7, solutions[7].trim_suffix("<"))
  })
}
