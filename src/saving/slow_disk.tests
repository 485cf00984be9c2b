// "Not saved", quitting, signals and kills on a disk that takes its time.
import io
import unix
import server/scenarios { HostProcess, main_host, read_file_bytes, set_disk_fault, wait }
import /src/disk { actions_in, usual_save }
import /src/player { finish, kill, on_machine, press, says_not_saved, screen, start, start_in_hall }
import /src/walkthrough { keys_for }
import /test/tty { Display }

fn resume_in_hall(sync_time: Duration) -> HostProcess {
  finish(start_in_hall("--save game"))
  set_disk_fault(:slow(sync_time))
  start("--save game")
}

fn screen_on_resuming() -> Text {
  set_disk_fault(:ok)
  screen(start("--save game"))
}

test "q says that moves aren't saved until a slow disk has caught up" with scenarios {
  on_machine(() => {
    player = resume_in_hall(1s)
    player.type_text("   ")
    wait(10ms)
    expect screen(player).contains("Moves: 3")
    wait(1.5s)
    press(player, "q", "Quit?")
    expect screen(player).contains("Your latest moves aren't saved.") and says_not_saved(player)

    wait(10s)
    expect screen(player).contains("Your game is saved.") and not says_not_saved(player)
    kill(player)
    expect screen_on_resuming().contains("Moves: 3")
  })
}

test "a closed terminal or SIGTERM waits for a slow disk" with scenarios {
  on_machine(() => {
    player = resume_in_hall(3s)
    for presses in 1..=10 {
      player.type_text(" ")
      wait(if presses < 10 { 250ms } else { 100ms })
    }

    player.signal(each(unix.SignalKind.hup, :term))
    expect player.wait_for_exit(30s) is not none
    expect screen_on_resuming().contains("Moves: 10")
  })
}

test "SIGTERM waits 30 seconds for the disk, and quitting as long as it takes" with scenarios {
  on_machine(() => {
    player = resume_in_hall(20s)
    press(player, "_", "Moves: 1")
    is_quitting = each(true, false)
    if is_quitting { player.type_text("qy") } else { player.signal(:term) }
    expect player.wait_for_exit(29s) is none
    expect (player.wait_for_exit(2s) is none) == is_quitting
    if is_quitting { expect player.wait_for_exit(30s) == 0 }
    expect player.terminal_output().contains("hand: your latest moves aren't saved") != is_quitting
    expect screen_on_resuming().contains(if is_quitting { "Moves: 1" } else { "The sweeping hall" })
  })
}

test "while the last save lags, the screen says so, and no key cuts it short" with scenarios {
  on_machine(() => {
    player = resume_in_hall(1s)
    player.type_text(" qy")
    wait(1s)
    waiting = screen(player)
    expect says_not_saved(player) and waiting.contains("Waiting for the disk")

    player.type_text(each("\x03", "\x1a", " ", "qy"))
    wait(1s)
    expect screen(player) == waiting and player.wait_for_exit(2s) == 0
    expect screen_on_resuming().contains("Moves: 1")
  })
}

// Someone who watches the screen, and asks at every moment what a kill would lose.
type Witness {
  player: HostProcess,
  display: Display = Display(),
  move_times: List<MonotonicTime> = [],
  removed_at: MonotonicTime? = none,
  has_seen_not_saved: Bool = false,
}

// This is asked so often that it only plays the output that's new.
fn Witness.sees(edit self, text: Str) -> Bool {
  @display.play(@player.terminal_output().bytes[@display.bytes_played..])
  @display.text().contains(text)
}

fn Witness.watch(edit self, time: Duration) {
  for _ in 0..time.ms() / 50 {
    wait(50ms)
    if @player.exit_code() is not none { return }

    is_told = @sees("Not saved")
    @has_seen_not_saved = @has_seen_not_saved or is_told
    second_ago = Clock.monotonic() - 1s
    if is_told or (@removed_at is some(then) and then > second_ago) { continue }
    expect (actions_in(usual_save.display()) else 0)
      >= @move_times.count(then => then <= second_ago)
  }
}

// Steps and undoes by turns. The screen has to answer at once, whatever the disk is doing.
fn Witness.move(edit self) {
  is_step = @move_times.size % 2 == 0
  @player.type_text(keys_for(if is_step { ">" } else { "z" }))
  @move_times.push(Clock.monotonic())
  @watch(50ms)
  expect @sees(if is_step { "Moves: 1" } else { "Moves: 0" })
}

table DiskSpeed | sync_time: Duration {
  quick         | 10ms
  fair          | 100ms
  sluggish      | 300ms
  slow          | 1s
  crawling      | 3s
}

type Farewell = quit | ctrl_c | hang_up | terminate

// Each is followed by a rest of up to a second and a half.
type Deed = move(u8) | remove(u8) | rename(u8)
type Deeds = List<Deed> where it.size <= 8

test "on a disk of any speed, a kill loses at most a second unless the screen says so" (
  speed: DiskSpeed,
  deeds: Deeds,
  farewell: Farewell,
) with scenarios {
  set_time_limit(120s)
  on_machine(() => {
    var witness = Witness { player: start() }
    set_disk_fault(:slow(speed.sync_time))
    for deed in deeds {
      match deed {
        :move(_) => witness.move()
        :remove(_) | :rename(_) => if read_file_bytes(usual_save.display()) is not none {
          main_host().run_function(() => {
            if deed is :remove(_) {
              io.remove(usual_save, durable: false)
            } else {
              io.rename(usual_save, "aside", durable: false)
            }
          })

          witness.removed_at = Clock.monotonic()
        }
      }

      (:move(rest) | :remove(rest) | :rename(rest)) = deed
      witness.watch(50ms * (Int(rest) % 31))
    }

    witness.move()
    is_untouched = witness.removed_at is none
    if speed.sync_time <= 100ms and is_untouched { expect not witness.has_seen_not_saved }
    match farewell {
      :quit => witness.player.type_text("qy")
      :ctrl_c => witness.player.type_text("\x03")
      :hang_up => witness.player.signal(:hup)
      :terminate => witness.player.signal(:term)
    }

    witness.watch(30s)
    expect witness.player.exit_code() is not none
    expect actions_in(usual_save.display()) == witness.move_times.size
    if speed == :quick and is_untouched { expect not witness.has_seen_not_saved }
  })
}
