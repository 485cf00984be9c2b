// Lays out the screen, and chooses which keys it takes.
import extra/term_ui as ui
import extra/tui { Style }
import ./app { App }
import ./board
import ./dialogs
import ./ending
import ./game { Game }
import ./hand_panel
import ./keys
import ./late_keys
import ./words
import ./world { World }

// The board and the hand's panel, with their borders, fill the width of a standard terminal.
const screen_width = 80
const screen_height = 24
const top_height = board.height + 2

const muted = Style { dim: true }
const strong = Style { bold: true }

// This runs again after every key, so the state changes only inside a handler. `is_saved` is
// false while saving fails or lags.
pub fn show(edit app: App, is_saved: Bool) {
  // A swap that was held back is only ever made in answer to the y key.
  claim before Game.confirm_swap(_) { last ui.is_pressed(key) returned true and key == :char('y') }

  // Unless it's finished and saved, a game only ends at the y key, once the player has been asked.
  claim before ui.quit() {
    ((old app).game.world.is_home and is_saved)
      or (((old app).dialog == :quit or App.open(dialog: :quit) called)
        and last ui.is_pressed(key) returned true
        and key == :char('y'))
  }

  // The same y never both quits and makes a swap.
  claim ui.quit never called or Game.confirm_swap never called

  late_keys.intercept()
  ui.with_size((columns, rows) => {
    if columns < screen_width or rows < screen_height {
      small_screen(edit app, is_saved)
    } else {
      margin = (Size((columns - screen_width) / 2), Size((rows - screen_height) / 2))
      ui.column(height: :fill, padding: margin, () => full_screen(edit app, is_saved))
      if not is_saved { ui.overlay(:bottom_right, not_saved_label) }
    }
  })
}

// Play is over, so no key does anything.
pub fn show_last_save() {
  ui.intercept_keys(_ => true)
  not_saved_label()
  ui.text("Waiting for the disk to take your latest moves.")
}

fn not_saved_label() {
  ui.label("Not saved", style: Style { color: :red, bold: true })
}

// The game is paused, and all that the player can do is quit.
fn small_screen(edit app: App, is_saved: Bool) {
  if app.dialog == :quit {
    dialogs.short_quit_question(edit app, is_saved)
    return
  }

  ui.text(
    "The game needs {screen_width} by {screen_height} characters. "
      + "Enlarge the window, or press q to quit."
  )
  if not is_saved { not_saved_label() }
  keys.handle_quit(edit app, is_saved)
}

fn full_screen(edit app: App, is_saved: Bool) {
  claim ui.quit never called or Game.confirm_swap never called

  keys.handle_quit(edit app, is_saved)
  if app.game.world.is_home {
    ending.show(app.game)
    keys.handle_going_back(edit app)
  } else {
    play_screen(app)
    keys.handle_play(edit app)
  }

  dialogs.show(edit app, is_saved, screen_width)
}

fn play_screen(app: App) {
  ui.row(height: :fixed(top_height), () => {
    room_panel(app.game.world)
    ui.panel("Hand", width: :fill, () => {
      ui.canvas((edit frame) => hand_panel.draw(edit frame, app.game.world, app.picked))
    })
  })

  ui.column(height: :fill, padding: (1, 0), () => {
    message(app)
    ui.spacer()
    ui.label(count(app.game))
    ui.label(
      "arrows move   space wait   w a s d e f  pick two to swap   [ ] turn fingers",
      style: muted,
    )
    ui.label("z undo   r restart the room   m rooms   h hint   ? help   q quit", style: muted)
  })
}

fn room_panel(world: World) {
  title = "{world.spot.room + 1}/{world.rooms.size}  {world.room().name}"
  ui.panel(title, width: :fixed(board.width + 2), () => {
    ui.canvas((edit frame) => board.draw(edit frame, world))
  })
}

fn message(app: App) {
  if app.picked is some(slot) {
    ui.text(words.half_swap(app.game.world, slot), style: strong)
  } else if app.notice is some(notice) {
    ui.text(notice, style: Style { color: :yellow })
  } else {
    ui.text(words.situation(app.game.world))
  }
}

fn count(game: Game) -> Text {
  moves = "Moves: {game.visit.moves}"
  best = game.records.best(game.world.spot.room) else return moves
  "{moves} (best {best})"
}
