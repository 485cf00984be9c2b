// Runs the built program under strace, which makes each of its syncs take a second. The simulated
// disk of src/saving/slow_disk.tests doesn't show what a real sync does when it's canceled.
import exec
import io
import net
import settings
import tasks
import ./sitting { Sitting, program }
import ./tty { right }

fn on_slow_disk() -> Sitting {
  Sitting.start(
    "strace -DDD -f -o /dev/null -e inject=fsync,fdatasync:delay_enter=1s {exec.any_argument(program())} --save game"
  )
}

fn expect_resumes(text: Str) {
  var sitting = Sitting()
  sitting.press("", text)
  sitting.end("qy", 0)
}

fn hang_up_while_behind() {
  var sitting = on_slow_disk()
  sitting.press("", "Moves: 0")
  sitting.press(right, "Not saved")
  sitting.press(right, "Moves: 2")
  Net.close(sitting.terminal())
  _ = exec.wait_for_end(take sitting.child)
  expect_resumes("Moves: 2")
}

// The signal comes during a sync of the new file, which the program has only just locked.
fn terminate_while_making_again() {
  var sitting = on_slow_disk()
  sitting.press("", "Moves: 2")
  io.remove("game")
  sitting.press("", "Not saved")
  _ = tasks.sleep(2s)
  _ = exec.stop(take sitting.child, :term, 60s)
  expect_resumes("Moves: 2")
}

fn main() {
  _ = exec.run("strace -o /dev/null true") catch _ {
    skip_file = settings.path("SKIP_FILE") else panic("strace doesn't work here")
    io.save(skip_file, "strace doesn't work here")
    return
  }

  expect_resumes("Moves: 0")
  hang_up_while_behind()
  terminate_while_making_again()
}
