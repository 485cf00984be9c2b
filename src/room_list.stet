// The box that lists the rooms, from which the player can go back to one.
import extra/term_ui as ui
import extra/tui { Style }
import ./app { App }
import ./records { Record }
import ./room { Room }

const digits = "123456789"
const name_width = 20

pub fn show(edit app: App) {
  ui.dialog("rooms", "Rooms", gap: 1, () => {
    ui.column(
      () => for number, record in app.game.records.rooms {
        text = line(app.game.world.rooms[number], record)
        ui.label("{number + 1}  {text}", style: Style { dim: record is none })
      }
    )

    ui.label("Press a room's number to go back, or Esc.", style: Style { dim: true })
    for number in 0..app.game.records.rooms.size {
      if ui.is_pressed(:char(Char(digits[number]))) { app.choose_room(number) }
    }

    if ui.is_pressed(:escape) or ui.is_pressed(:char('m')) { app.cancel() }
  })
}

fn line(room: Room, record: Record?) -> Text {
  reached = record else return "not reached"
  best = reached.best else return room.name
  "{room.name.pad_end(name_width)}best {best}"
}
