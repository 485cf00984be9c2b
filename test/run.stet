// Types into the built program, PROGRAM, on a terminal of its own, and checks what it draws.
//
// It plays the first two rooms over several sittings, kills and resumes a very long game, and then
// presses [ and ] thousands of times. src/main.tests plays the whole game on a fake terminal.
import exec
import net
import tasks
import ./sitting { Sitting }
import ./tty { down, left, right, up }

fn quit_after_first_room() {
  var sitting = Sitting()
  sitting.press("", "→ crawl")
  sitting.press("df", "unable to move")

  // Fetch the magnet, climb out of the bin and crawl to the hatch.
  sitting.press("n{right.repeat(2)}ds{down.repeat(3)}swfd{up}{right.repeat(7)}", "Moves: 16")
  sitting.press("{up}{right}{up}{up}{right}", "The sorting line")
  sitting.end("qy", 0)
}

fn hang_up_after_second_room() {
  var sitting = Sitting()
  sitting.press("", "The sorting line")
  sitting.press("wa{left}wawd{up.repeat(3)} {right} {right}{up} {right.repeat(2)}", "Moves: 15")
  sitting.press("{up.repeat(4)}ad{left}asaf{left.repeat(3)}{down}{left.repeat(2)}", "Moves: 29")
  sitting.press("{up.repeat(2)}{left.repeat(4)}", "The sweeping hall")
  Net.close(sitting.terminal())
  if exec.wait_for_end(take sitting.child) != :killed(1) { panic("it didn't end by SIGHUP") }
}

fn kill_after_long_wait() {
  var sitting = Sitting()
  sitting.press("", "The sweeping hall")
  for batch in 1..=40 { sitting.press(" ".repeat(500), "Moves: {batch * 500}") }

  Sitting().end("", 1)  // The save is in use.
  _ = tasks.sleep(2s)
  _ = exec.stop(take sitting.child, :kill, 10s)
}

// This takes a few hundredths of a second. The limit leaves room for a busy machine.
fn resume_quickly() {
  began = Clock.monotonic()
  var sitting = Sitting()
  sitting.press("", "Moves: 20000")
  for undone in 1..=20 { sitting.press("z", "Moves: {20_000 - undone}") }
  if Clock.monotonic() - began > 3s { panic("a long game is slow") }
  sitting.end("\x03", 130)
}

// A terminal's own sequences have brackets too, so these keys are tried on a real one.
fn rotate_many_times() {
  var first = Sitting()
  first.press("", "Moves: 19980")
  for batch in 1..=10 {
    first.press("]][[[".repeat(100), "Moves: {19_980 + batch * 500}")
  }

  first.press("]", "↓ no finger")
  first.end("qy", 0)

  var second = Sitting()
  second.press("", "Moves: 24981")
  second.press("z", "↓ crawl")
  second.end("qy", 0)
}

fn main() {
  quit_after_first_room()
  hang_up_after_second_room()
  kill_after_long_wait()
  resume_quickly()
  rotate_many_times()
}
