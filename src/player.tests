// A player who runs the whole program, as often as a test likes, on a simulated machine.
import extra/tui
import server/scenarios { HostProcess, becomes_true, start_command, wait }
import /test/tty
import ./board
import ./main
import ./walkthrough { keys_for, solutions }

pub fn on_machine(scene: fn()) {
  scenarios.run(main.main, autostart: false, settings: ["HOME=/home/kim"], scene)
}

pub fn start(arguments: Str = "") -> HostProcess {
  player = start_command(arguments, has_terminal: true)
  press(player, "", "q quit")
  player
}

pub fn start_in_hall(arguments: Str) -> HostProcess {
  player = start(arguments)
  press(player, solutions[..2].join(""), "The sweeping hall")
  wait(1s)
  player
}

// Types these keys, in the walkthrough's symbols, and waits for the screen to show the text.
pub fn press(player: HostProcess, keys: Str, expected: Str) {
  player.type_text(keys_for(keys))
  expect becomes_true(1s, () => screen(player).contains(expected))
}

pub fn finish(player: HostProcess, keys: Str = "qy", exit_code: Int = 0) {
  player.type_text(keys_for(keys))
  expect player.wait_for_exit(1s) == exit_code
}

pub fn kill(player: HostProcess) {
  player.signal(:kill)
  expect player.wait_for_exit(1s) is not none
}

pub fn screen(player: HostProcess) -> Text { tty.screen_from(player.terminal_output()) }

pub fn says_not_saved(player: HostProcess) -> Bool { screen(player).contains("Not saved") }

// Whether the board shows the factory as these keys leave it, from the start of this room.
pub fn shows(player: HostProcess, room: Int, keys: Str) -> Bool {
  var world = walkthrough.arriving_in(room), drawing = tui.Frame.new((board.width, board.height))
  walkthrough.play(edit world, keys)
  board.draw(edit drawing, world)
  lines = screen(player).lines().map(line => copy line)
  every y, row in drawing.text().lines() { lines[y + 1].starts_with("│{row}") }
}
