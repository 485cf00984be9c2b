// These tests run the real main on a fake terminal. Time is simulated, so waiting takes no time.
import sockets { FakeSignals }
import system { FakeDisk, FakeEnv, FakeLog, FakeStdin, FakeStdout }
import unix { FakeTerminal }
import /test/tty { right }
import ./walkthrough

with Env = FakeEnv { vars: Map.of_pairs([("HOME", "/home/kim")]) },
  Fs, Disk, FileInfo, FileControl = FakeDisk.new(),
  Log = FakeLog.new(),
  Signals = FakeSignals.new(),
  Stdin = FakeStdin { input: [], stays_open: true },
  Stdout, Console = FakeStdout.new(),
  Terminal = FakeTerminal.new()

// What showed just before the terminal was put back.
fn last_screen() -> Text {
  tty.screen_from(Stdout.out.cut_bytes("\x1b[?1049l").0, Terminal.columns, Terminal.rows)
}

test "q quits, and the terminal is put back" {
  // If the q were lost, the program would rightly keep running.
  run_as_written()
  Stdin.after(1s, right)
  Stdin.after(2s, "qy")
  expect main() == 0 and Terminal.mode is :normal
  expect Stdout.out.contains("The scrap bin")
}

test "in a small window, the game runs on after a q, and ends well after a y" {
  run_as_written()
  Stdin.after(1s, right.repeat(2))
  Terminal.after(2s, 79, 24)
  Signals.after(2s, :winch)
  Stdin.after(3s, "q")
  Stdin.after(4s, "y")
  expect main() == 0 and Terminal.mode is :normal
  expect Stdin.scheduled.is_empty() and last_screen().trim() == "Quit? Your game is saved. y or n"
}

test "the game can be won from the keyboard" {
  run_as_written()
  Stdin.after(1s, walkthrough.keystrokes())
  Stdin.after(5s, "q")
  expect main() == 0
  expect last_screen().contains("just in time for the morning shift")
}

test "a large window has the game in its middle, and Not saved in its corner" {
  run_as_written()
  (Terminal.columns, Terminal.rows) = (120, 40)
  Env.arguments = ["--save", "nowhere/game"]
  Stdin.after(1s, "\x03")
  _ = main()
  screen = last_screen()
  lines = screen.lines()
  for (column, row, text) in [(20, 8, "╭"), (21, 29, "Moves: 0"), (111, 39, "Not saved")] {
    expect lines[row].starts_with(" ".repeat(column) + text)
  }
}

test "Ctrl-C isn't a success" {
  run_as_written()
  Stdin.after(1s, "\x03")
  expect main() == 130
}

test "the terminal is put back after SIGTERM" {
  run_as_written()  // If the signal were lost, the program would rightly keep running.
  Signals.after(1s, :term)
  _ = main()
  expect Terminal.mode is :normal and Signals.exit_signal == :term
}

test "it says so if there's no terminal" {
  Terminal.attached = false
  expect main() == 1 and Log.lines.any(line => line.contains("can't use the terminal"))
}
