// What's on the screen, and in the help, and that it fits.
import extra/tui { Frame }
import /test/tty { escape, right }
import /src/board
import /src/cells { Cells }
import /src/factory
import /src/hand_panel
import /src/helpers { one_room, whole_hand }
import /src/legend
import /src/walkthrough { arriving_in, solutions }
import /src/window { Window, corridor }
import /src/words

test "the first screen shows the room, the story and the moves" {
  screen = Window(factory.start()).screen()
  expect screen.contains(each("The scrap bin", "You wake", "mag", "→ crawl", "↑ no finger"))
}

test "the example in README.md shows what it says" {
  var window = Window(factory.start())
  for (keys, text) in [
    ("", "→ crawl"),
    (">>", "Moves: 2"),
    ("d", "Swap the east socket (stiff finger) with what?"),
    ("s", "↓ crawl"),
    ("", "→ no finger"),
    ("v", "Moves: 4"),
    ("q", "Quit?"),
    ("", "Your game is saved."),
  ] {
    window.follow(keys)
    expect window.screen().contains(text)
  }
}

test "a screen of any size can be drawn" (columns: u8, rows: u8) {
  screen = Window(factory.start(), (Int(columns), Int(rows))).screen()
  expect screen.contains("The scrap bin") == (columns >= 80 and rows >= 24)
}

// The part of the screen at this column and row is the same as this drawing.
fn shows(screen: Cells, column: Int, row: Int, drawing: Frame) -> Bool {
  expected = Cells(drawing)
  every y in 0..drawing.rows {
    screen.text(column, row + y, drawing.columns) == expected.text(0, y, drawing.columns)
  }
}

test "after each key of the walkthrough, the board and the panel show the world as it is now" {
  set_time_limit(120s)
  room = each(0..solutions.size)
  var window = Window(arriving_in(room))
  for symbol in solutions[room].replace(" ", "").chars {
    window.follow("{symbol}")
    screen = Cells(window.frame)
    world = window.app.game.world
    if world.is_home { break }

    var room_drawing = Frame.new((board.width, board.height))
    var hand_drawing = Frame.new((24, board.height))
    board.draw(edit room_drawing, world)
    hand_panel.draw(edit hand_drawing, world, window.app.picked)
    expect shows(screen, 1, 1, room_drawing) and shows(screen, board.width + 3, 1, hand_drawing)
    expect screen.text(0, 0, board.width).contains("{world.spot.room + 1}/8  {world.room().name}")
  }

  expect window.app.game.world == arriving_in(room + 1)
}

test "the ending shows the fingers that came home" {
  won = Window(one_room(["@X"], whole_hand)).screen_after([right])
  expect won.contains("WWW ║█║ ║█║ ▐█▌")
}

test "the help shows every caption, and holds the game until it's closed" {
  help = Window(corridor()).screen_after(["?"])
  for entry in legend.entries {
    expect help.contains(entry.name) and help.contains(entry.caption)
  }

  expect Window(corridor()).screen_after(["?", right, each("?", escape)])
    == Window(corridor()).screen()
}

test "the play screen lists [ and ], and the help explains them and still fits" {
  screen = Window(corridor()).screen()
  expect screen.contains("w a s d e f  pick two to swap   [ ] turn fingers")

  help = Window(corridor()).screen_after(["?"])
  expect help.contains("] moves every side finger one place clockwise, [ the other way")
  for line in words.rules.lines() { expect help.contains(line) }
  expect help.contains("How a hand gets about") and help.contains("close")
}

test "while saving fails, each screen says so, and hides nothing else" {
  (keys, size) = each(
    ("", (80, 24)),
    ("?", (80, 24)),
    ("m", (80, 24)),
    (right, (80, 24)),
    ("", (120, 40)),
    ("", (79, 24)),
  )
  var window = Window(one_room(["@X"], whole_hand))
  window.press(keys)
  window.resize(size)
  saved = window.text()
  window.is_saved = false
  window.redraw()
  expect not saved.contains("Not saved") and window.text() == "{saved} Not saved"
}
