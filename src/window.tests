// Runs the view with no terminal, so that a test can type keys and read the screen back.
import extra/term_ui as ui
import extra/tui { Frame, Style }
import /test/tty { escape, left, right }
import ./app { App }
import ./board
import ./cells { Cells }
import ./grid { Direction, Spot }
import ./hand { Hand, Kind }
import ./helpers { one_room }
import ./view
import ./walkthrough { keys_for }
import ./world { World }

// A test may change `is_saved`, or use the session, and sees the outcome at the next `redraw`.
pub data Window { app: App, session: ui.Session, frame: Frame, is_saved: Bool = true }

pub fn Window.new(take world: World, size: (Int, Int) = (80, 24)) -> Window {
  var window = Window { app: App.new(world), session: ui.Session.new(size), frame: Frame.new(size) }
  window.redraw()
  window
}

pub fn Window.redraw(edit self) {
  @frame = @session.render((edit provider) => with ui.View = edit provider {
    view.show(edit @app, @is_saved)
  })
}

pub fn Window.press(edit self, keys: Str) {
  @session.send_keys(keys, uses_alt: false)
  @redraw()
}

// Types a part of the walkthrough, in its own symbols.
pub fn Window.follow(edit self, solution: Str) { @press(keys_for(solution)) }

pub fn Window.resize(edit self, size: (Int, Int)) {
  @session.resize(size)
  @redraw()
}

// The screen, line by line.
pub fn Window.screen(self) -> Text { @frame.text() }

// What the screen would be after each of these had been pressed in turn.
pub fn Window.screen_after(self, presses: [Str]) -> Text {
  var window = copy self
  for keys in presses { window.press(keys) }
  window.screen()
}

// The screen's words, so that it doesn't matter where a line wraps.
pub fn Window.text(self) -> Text { on_one_line(@screen()) }

fn on_one_line(screen: Str) -> Text { screen.words().list().join(" ") }

// What's written between the board and the count of moves.
pub fn Window.message(self) -> Text {
  on_one_line(@screen().lines()[board.height + 2..21].join(" "))
}

pub fn Window.count(self) -> Text { on_one_line(@screen().lines()[21]) }

// The styles of a move that's offered, and of one that isn't.
pub const strong = Style { bold: true }
pub const muted = Style { dim: true }

// This direction's line in the hand's panel, and its style.
pub fn Window.move_line(self, direction: Direction) -> (Text, Style) {
  cells = Cells(@frame)
  (column, row) = (board.width + 4, 10 + Int(direction))
  (cells.text(column, row, 23).trim(), cells.style(column + 2, row))
}

// What the box of rooms says, on one line.
pub fn Window.room_list(self) -> Text {
  cells = Cells(@frame)
  on_one_line(List.filled_by(8, row => cells.text(16, 7 + row, 48)).join(" "))
}

pub fn Window.hand(self) -> Hand { @app.game.world.fingers.hand() }

pub fn Window.hand_square(self) -> (Int, Int) { (@app.game.world.spot.x, @app.game.world.spot.y) }

pub fn Window.sweeper_squares(self) -> List<(Int, Int)> {
  @app.game.world.sweepers.map(sweeper => (sweeper.spot.x, sweeper.spot.y))
}

pub fn Window.lying_at(self, x: Int, y: Int) -> Kind? {
  @app.game.world.fingers.at(:ground(Spot { room: @app.game.world.spot.room, x, y }))
}

// Steel lies to the west, and a loose magnet, grating and the arm to the east.
pub fn corridor() -> World { one_room(["M@m:X"], Hand { east: :stiff }) }

// Keys to type at random. A pair of keys is one choice, so that warnings come up often.
pub const key_choices: List<Text> = [
  "q",
  "q",
  "y",
  "y",
  "n",
  escape,
  "de",
  "de",
  "d",
  "]",
  "[",
  "?",
  "m",
  "h",
  "z",
  "r",
  " ",
  right,
  left,
]
