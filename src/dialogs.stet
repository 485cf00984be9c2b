// The boxes that open over the game: the warning, the help, the question about quitting, and the
// list of rooms. While one is open, only its own keys count.
import extra/term_ui as ui
import extra/tui { Style }
import ./app { App }
import ./game { Game }
import ./legend
import ./records { Record }
import ./room { Room }
import ./words

const digits = "123456789"
const name_width = 20

// Shows whichever one is open.
pub fn show(edit app: App, is_saved: Bool, screen_width: Size) {
  // A swap is never made without a warning open, or by the y that quits.
  claim if (old app).game.risky_swap is none { Game.confirm_swap never called }
  claim ui.quit never called or Game.confirm_swap never called

  if app.game.risky_swap is not none { warning(edit app) }
  if app.dialog == :help { help(edit app, screen_width) }
  if app.dialog == :quit { quit_question(edit app, is_saved) }
  if app.dialog == :rooms { room_list(edit app) }
}

fn warning(edit app: App) {
  ui.dialog("warning", "Careful!", gap: 1, () => {
    ui.text("This swap would leave the hand unable to move.")
    if ui.is_pressed(:char('y'), help: "swap anyway") { app.confirm_swap() }
    if ui.is_pressed(:char('n'), help: "leave it") or ui.is_pressed(:escape) { app.cancel() }
    ui.key_help()
  })
}

fn help(edit app: App, width: Size) {
  ui.dialog("help", "How a hand gets about", width: :fixed(width), gap: 1, () => {
    ui.text(words.rules)
    ui.canvas(height: :fixed(legend.height), (edit frame) => legend.draw(edit frame))
    if ui.is_pressed(:escape, help: "close") or ui.is_pressed(:char('?')) { app.cancel() }
    ui.key_help()
  })
}

fn quit_question(edit app: App, is_saved: Bool) {
  ui.dialog("quit", "Quit?", gap: 1, () => {
    ui.text(if is_saved { "Your game is saved." } else { "Your latest moves aren't saved." })
    quit_answers(edit app)
    ui.key_help()
  })
}

// The same question, for a window that may have no room for a box.
pub fn short_quit_question(edit app: App, is_saved: Bool) {
  ui.text(
    if is_saved {
      "Quit? Your game is saved. y or n"
    } else {
      "Quit and lose your latest moves? y or n"
    }
  )
  quit_answers(edit app)
}

fn quit_answers(edit app: App) {
  if ui.is_pressed(:char('y'), help: "quit") { ui.quit() }
  if ui.is_pressed(:char('n'), help: "play on") or ui.is_pressed(:escape) { app.cancel() }
}

fn room_list(edit app: App) {
  ui.dialog("rooms", "Rooms", gap: 1, () => {
    ui.column(
      () => for number, record in app.game.records.rooms {
        text = room_line(app.game.world.rooms[number], record)
        ui.label("{number + 1}  {text}", style: Style { dim: record is none })
      }
    )

    ui.label("Press a room's number to go back, or Esc.", style: Style { dim: true })
    for number in 0..app.game.records.rooms.size {
      if ui.is_pressed(:char(Char(digits[number]))) { app.choose_room(number) }
    }

    if ui.is_pressed(:escape) or ui.is_pressed(:char('m')) { app.cancel() }
  })
}

fn room_line(room: Room, record: Record?) -> Text {
  reached = record else return "not reached"
  best = reached.best else return room.name
  "{room.name.pad_end(name_width)}best {best}"
}
