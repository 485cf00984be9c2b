// The player's terminal, for the scripts here and the tests in src/: the bytes that it sends for a
// key, and the screen that it makes of a program's output.
import extra/tui { Dimension, Pane }

pub const up = "\x1b[A"
pub const down = "\x1b[B"
pub const right = "\x1b[C"
pub const left = "\x1b[D"
pub const escape = "\x1b"

// Only the cells that change are sent, so a display has to be given all of the output, in order.
pub type Display { pane: Pane, pub readonly bytes_played: Size = 0 }

pub fn Display.new(columns: Dimension = 80, rows: Dimension = 24) -> Display {
  Display { pane: Pane.new(columns, rows, 0) }
}

pub fn Display.play(edit self, output: [u8]) {
  _ = @pane.push(output)
  @bytes_played += output.size
}

pub fn Display.text(self) -> Text { @pane.frame(0).text() }

// What a new terminal shows after this output.
pub fn screen_from(output: [u8], columns: Dimension = 80, rows: Dimension = 24) -> Text {
  var display = Display(columns, rows)
  display.play(output)
  display.text()
}
