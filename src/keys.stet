// What each key does while no dialog is open. A dialog's own keys are in dialogs.stet.
import extra/term_ui as ui
import extra/tui { Key }
import ./app { App }
import ./grid { Direction }
import ./hand_panel

table arrow_key(direction: Direction) -> Key {
  :north => :up
  :west  => :left
  :east  => :right
  :south => :down
}

// This is all that q does, on any screen. It's right beside the sockets' keys, and so easy to hit
// by mistake, which is why it asks first unless the game is finished and saved.
pub fn handle_quit(edit app: App, is_saved: Bool) {
  claim if ui.quit called { app.game.world.is_home and app.game.risky_swap is none }

  if not ui.is_pressed(:char('q')) { return }
  if app.game.world.is_home and is_saved { ui.quit() } else { app.open(:quit) }
}

// These work at the ending, as well as in play.
pub fn handle_going_back(edit app: App) {
  claim if (old app).game.risky_swap is none { app.game.risky_swap is none }
  claim if app.dialog == :quit { old app.dialog == :quit }

  if ui.is_pressed(:char('z')) or is_backspace_pressed() { app.undo() }
  if ui.is_pressed(:char('m')) { app.open(:rooms) }
}

// Some terminals send Ctrl-H for this key.
fn is_backspace_pressed() -> Bool {
  ui.is_pressed(:backspace) or ui.is_pressed(:char('h'), mods: :ctrl)
}

pub fn handle_play(edit app: App) {
  // Only q brings up the question about quitting.
  claim if app.dialog == :quit { old app.dialog == :quit }

  handle_moves(edit app)
  handle_going_back(edit app)
  if ui.is_pressed(:char('r')) { app.restart_room() }
  if ui.is_pressed(:char('h')) { app.give_hint() }
  if ui.is_pressed(:char('?')) { app.open(:help) }
  if ui.is_pressed(:escape) { app.cancel() }
}

// Steps, swaps and waits.
fn handle_moves(edit app: App) {
  claim app.dialog is none or app.dialog == old app.dialog

  for direction in Direction.all {
    if ui.is_pressed(arrow_key(direction)) { app.step(direction) }
  }

  for label in hand_panel.labels {
    if ui.is_pressed(:char(label.key)) { app.pick(label.slot) }
  }

  if ui.is_pressed(:char(']')) { app.rotate(:clockwise) }
  if ui.is_pressed(:char('[')) { app.rotate(:counterclockwise) }
  if ui.is_pressed(:char(' ')) { app.wait() }
}
