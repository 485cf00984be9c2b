// hand
//
// Plays Hand Returning to Work on the terminal until the player quits.
import cli
import io
import screen_io { ScreenIo }
import settings
import tasks
import terminal
import extra/term_ui as ui
import ./app { App }
import ./autosave { Autosave, Progress }
import ./factory
import ./game { Game }
import ./save_file { SaveFile }
import ./view

// A puzzle game in which a robot hand crosses a factory by rearranging its fingers.
data Options {
  save: cli.File?,  // keep the game in FILE, and not in hand/save under XDG_STATE_HOME
}

Options is cli.Cli { save as "--save FILE" }

// How long the program has to finish after a signal such as SIGTERM.
const time_to_stop = autosave.time_after_signal + 1s

// Returns none if there's no home to keep a save in.
fn save_file_for(options: Options) -> SaveFile? {
  if options.save is some(file) { return SaveFile.new(file.path()) }

  folder = try (settings.path("XDG_STATE_HOME/hand") else settings.path("HOME/.local/state/hand"))
  SaveFile.new("{folder}/save", folder)
}

// Runs the view until it ends, and offers each change to be saved.
fn play(take game: Game) -> ui.Ending {
  var app = App.resume(game)
  ui.run(
    edit app,
    ui.Options { uses_mouse: false, uses_alt: false, redraw_on: autosave.changed },
    (edit draft, edit provider) => with ui.View = edit provider {
      is_saved = Autosave.is_saved(Clock.monotonic())
      view.show(edit draft, is_saved)
      Autosave.offer(draft.game.journal)

      // The timer's only job is to make the view run again, since the file may lag too far.
      if is_saved and Autosave.is_due() { _ = ui.every("saving", autosave.glance) }
    },
  )
}

// The game's last frame may say that it's saved, so this takes its place if the last save lags.
fn show_if_last_save_lags() {
  while tasks.sleep(autosave.glance) is :woke {
    if Autosave.is_saved(Clock.monotonic()) { continue }

    var no_state = ()
    _ = ui.run(edit no_state, ui.Options { uses_mouse: false }, (edit _, edit provider) => {
      with ui.View = edit provider { view.show_last_save() }
    })

    return
  }
}

fn play_and_save(game: Game, edit file: SaveFile?) -> ui.Ending {
  is_saved = file is some(found) and found.is_writable()
  with Autosave = Progress.new(game.journal, is_saved) {
    edit found = file else return play(game)
    autosave.save_beside(edit found, () => play(game), show_if_last_save_lags)
  }
}

// Takes over the terminal for the game, and then puts it back. The last save comes before that, so
// that a second Ctrl-C can't cut it short.
fn run_on_screen(game: Game, edit file: SaveFile?) -> ui.Ending {
  (ending, received) = terminal.full_screen(time_to_stop, screen => with ScreenIo = screen.io() {
    play_and_save(game, edit file)
  })

  // If a signal stopped the program, it exits by that signal once main has returned.
  if received is some(signal) { Signals.exit_with_signal(signal) }
  ending
}

pub fn main() -> u8 {
  options = cli.read<Options>("hand") catch e { return cli.report(e) }
  var file = save_file_for(options) catch e { return io.report(e.exit_code(), "hand: {e}") }
  var game = Game.new(factory.start())
  if edit file is some(found) {
    game = found.resume(factory.start()) catch e { return io.report(1, "hand: {e}") }
  }

  ending = run_on_screen(game, edit file) catch e {
    return io.report(1, "hand: can't use the terminal: {e}")
  }

  match ending {
    :quit => 0
    :interrupted => 130  // as a shell reports Ctrl-C
  }
}
