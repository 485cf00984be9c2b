// The built program, PROGRAM, on a terminal of its own, for the scripts here.
import exec
import net
import settings
import tasks
import ./tty { Display }

pub type Sitting { pub child: exec.Child, display: Display }

pub fn program() -> Setting { settings.text("PROGRAM") else panic("PROGRAM isn't set") }

pub fn Sitting.new() -> Sitting { Sitting.start("{program()} --save game") }

pub fn Sitting.start(command: exec.Command) -> Sitting {
  options = exec.Start {
    input: :terminal,
    output: :terminal,
    rows: 24,
    columns: 80,
    input_permit: exec.any_input(),
  }

  :started(child) = exec.start(command, options) else panic("it didn't start")
  Sitting { child, display: Display() }
}

pub fn Sitting.terminal(self) -> net.ConnId {
  Exec.stream(@child, :input) else panic("it has no terminal")
}

// Types the keys, and plays the program's output on the screen until that shows `text`.
pub fn Sitting.press(edit self, keys: Str, text: Str) {
  @terminal().add(keys.bytes)
  while not @display.text().contains(text) {
    output = tasks.limit_waits(10s, () => @terminal().next()) catch _ { none }
    @display.play(output else panic("it didn't show {text}, but {@display.text()}"))
  }
}

pub fn Sitting.end(take self, keys: Str, exit_code: Int) {
  @terminal().add(keys.bytes)

  // Read to the end, since it can't end while the terminal's buffer is full.
  while tasks.limit_waits(10s, () => @terminal().next()) is not none {}
  if exec.wait_for_end(@child) != :exited(exit_code) { panic("it didn't end cleanly") }
}
