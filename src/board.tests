// Each picture is checked against what then happens in the world, where there's something to try.
import colors { ColorSupport }
import ./cells { Cells }
import ./helpers { all_hands, at, one_room, whole_hand }
import ./room { Room }
import ./world { Swap }

fn drawn(world: World) -> Cells {
  var frame = Frame.new((width, height))
  draw(edit frame, world)
  Cells(frame)
}

// A square's two lines, with a bar between them.
fn picture(world: World, x: Int, y: Int) -> Text {
  shown = drawn(world)
  "{shown.text(4 * x, 2 * y, 4)}|{shown.text(4 * x, 2 * y + 1, 4)}"
}

test "each kind of square has its own picture, in its own place" {
  (symbol, expected) = each(
    ("#", "░░░░|▄▄▄▄"),
    (".", "    |   ."),
    (":", "┼┼┼┼|┼┼┼┼"),
    ("O", "▛▀▀▜|▙▄▄▟"),
    ("M", "o══o|o══o"),
    ("H", "╟──╢|╟──╢"),
    ("^", " ▲▲ | ▲▲ "),
    ("<", " ◄◄ | ◄◄ "),
    (">", " ►► | ►► "),
    ("v", " ▼▼ | ▼▼ "),
    ("(", "████| ◄◄ "),
    (")", "████| ►► "),
    ("L", "  /o|▐██▌"),
    ("a", "╭AA╮|╰──╯"),
    ("b", "╭BB╮|╰──╯"),
    ("A", "█AA█|████"),
    ("B", "█BB█|████"),
    ("X", "ARM!| ×5 "),
  )
  world = one_room(["@#", "##{symbol}", "##."], whole_hand)
  expect picture(world, 2, 1) == expected
  expect picture(world, 1, 1) == "░░░░|░░░░"
}

test "the board shows the hand's own room, out to its far corner" {
  far_corner = "{"#".repeat(room_columns - 1)}s"
  plan = ["M@"] + List.filled(room_rows - 2, Text("#")) + [far_corner]
  world = World.new([Room { plan: ["@X"] }, Room { plan }], whole_hand).after_step(:east)
  expect picture(world, 0, 0) == "o══o|o══o"
  expect picture(world, room_columns - 1, room_rows - 1) == "oWW━|spr "
  expect drawn(world).style(5, 0).color == palm_color
}

test "an exit shows how many fingers it takes" {
  rooms = [Room { plan: ["@X"], fingers_needed: 3 }, Room { plan: ["@X"] }]
  expect picture(World.new(rooms, whole_hand), 1, 0) == "EXIT| ×3 "
}

test "a door is drawn open just when the hand can go through" {
  (plan, held, door) =
    each(("@aA", true, "A"), ("@bB", true, "B"), ("@aB", false, "B"), ("@.A", false, "A"))
  start = one_room([plan, "#."], whole_hand)
  expect picture(start, 2, 0) == "█{door}{door}█|████"

  on_switch = start.after_step(:east)
  expect (on_switch.after_step(:east).spot == at(2, 0)) == held
  expected = if held { "┌  ┐|└  ┘" } else { "█{door}{door}█|████" }
  expect picture(on_switch, 2, 0) == expected

  // It shuts behind the hand, unless a finger stays on the switch.
  expect picture(on_switch.after_step(:south), 2, 0) == "█{door}{door}█|████"
  weighted = on_switch.after_swap(:exchange(:socket(:thumb), :floor))
  expect picture(weighted.after_step(:south), 2, 0) == expected
}

test "a belt's arrows point to where it takes a finger, whichever way the lever is" {
  // The belt in the middle has a finger on it, so its twin in the corner is the one to look at.
  belt = each("^", "<", ">", "v", "(", ")")
  room = Room { plan: ["{belt}.#", ".{belt}.", "#.#", "L@"], riders: [(:springy, 1, 1)] }
  start = World.new([room], whole_hand)
  (world, lever) = each((start.after_wait(), "  /o|▐██▌"), (start.after_step(:west), "o\\  |▐██▌"))
  expect picture(world, 0, 3) == lever

  for (arrows, x, y) in [(" ▲▲ ", 1, 0), (" ◄◄ ", 0, 1), (" ►► ", 2, 1), (" ▼▼ ", 1, 2)] {
    top = if belt is "(" | ")" { "████" } else { arrows }
    has_arrived = world.fingers.at(:ground(at(x, y))) == :springy
    expect (picture(world, 0, 0) == "{top}|{arrows}") == has_arrived
  }

  expect world.fingers.at(:ground(at(1, 1))) is none
}

test "a loose finger is drawn as the kind that the hand then picks up" {
  (symbol, kind, expected) = each(
    ("m", Kind.magnetic, "o━━C|mag "),
    ("s", Kind.springy, "oWW━|spr "),
    ("t", Kind.stiff, "o━━━|stf "),
  )
  world = one_room(["@{symbol}"], Hand { east: :stiff })
  expect picture(world, 1, 0) == expected and drawn(world).style(4, 0).color == color_of(kind)

  fitted = world.after_step(:east).after_swap(:exchange(:floor, :socket(:west)))
  expect fitted.fingers.hand().west == kind
  expect picture(fitted.after_step(:west), 1, 0) == "    |   ."
}

test "a sweeper's brush faces the way that it drives" {
  (heading, x, y, expected) = each(
    (Direction.north, 1, 0, "▒▒▒▒|█▲▲█"),
    (Direction.west, 0, 1, "▒◄██|▒◄██"),
    (Direction.east, 2, 1, "██►▒|██►▒"),
    (Direction.south, 1, 2, "█▼▼█|▒▒▒▒"),
  )
  room = Room { plan: ["@..", "...", "..."], sweepers: [(heading, 1, 1)] }
  world = World.new([room], whole_hand)
  expect picture(world, 1, 1) == expected
  expect picture(world.after_wait(), x, y) == expected
  expect picture(world.after_wait(), 1, 1) == "    |   ."
}

// The color of half a cell. The hand is four cells wide, and four of these halves tall.
fn half_cell(shown: Cells, column: Int, half: Int) -> Color {
  style = shown.style(column, half / 2)
  is_inked = shown.text(column, half / 2, 1) == if half % 2 == 0 { "▀" } else { "▄" }
  if is_inked { style.color } else { style.background }
}

test "the hand shows each finger's color on that finger's side" {
  for hand in all_hands() {
    var frame = Frame.new((4, 2))
    draw_square(edit frame, 0, 0, one_room(["@"], hand), at(0, 0))
    shown = Cells(frame)
    expected = [".nnt", "wppe", "wppe", ".ss."]
    for half, parts in expected {
      for column, part in parts.bytes {
        finger = match part {
          'n' => hand.north
          'w' => hand.west
          'e' => hand.east
          's' => hand.south
          't' => hand.thumb
          else => none
        }

        behind = if part == 'p' { palm_color } else { floor_color }
        expect half_cell(shown, column, half) == (finger.map(kind => color_of(kind)) else behind)
      }
    }
  }
}

test "the ground shows through the hand's empty sockets" {
  var frame = Frame.new((4, 2))
  world = one_room(["@"], Hand { west: :stiff })
  draw_square(edit frame, 0, 0, world, world.spot)
  for row in frame.runs() {
    expect row.all(run => run.style.background != :usual) and tui.row_width(row) == 4
  }
}

test "the colors tell the fingers, the palm and the circuits apart" {
  expect Set.of(Kind.all.map(kind => color_of(kind)) + [palm_color, floor_color]).size == 5

  shown = drawn(one_room(["aAbB@"], whole_hand))
  expect shown.style(0, 0) == shown.style(4, 0) and shown.style(8, 0) == shown.style(12, 0)
  expect shown.style(0, 0) != shown.style(8, 0)
}

// The drawing as a terminal with these colors shows it.
fn as_shown(frame: Frame, palette: ColorSupport) -> Cells {
  var screen = tui.Pane.new(frame.columns, frame.rows, 0)
  _ = screen.push(frame.runs().map(row => tui.format_runs(row, palette)).join("\r\n"))
  Cells(screen.frame(0))
}

// Red, green and blue, for a color past the first 16 of a terminal's 256.
fn channels(number: Int) -> List<Int> {
  if number >= 232 { return List.filled(3, 8 + 10 * (number - 232)) }
  levels = [0, 95, 135, 175, 215, 255]
  [36, 6, 1].map(place => levels[(number - 16) / place % 6])
}

// The first 16 colors are up to the terminal, which keeps them apart.
fn stands_out(style: Style) -> Bool {
  if style.color is :numbered(ink)
      and style.background is :numbered(paper)
      and min(ink, paper) >= 16 {
    return [0, 1, 2].sum(i => (channels(ink)[i] - channels(paper)[i]).abs()) >= 100
  }

  style.color != style.background
}

fn square_shown(world: World, spot: Spot, palette: ColorSupport) -> Cells {
  var frame = Frame.new((4, 2))
  draw_square(edit frame, 0, 0, world, spot)
  as_shown(frame, palette)
}

test "a tunnel's arrows can be seen in 16 colors" {
  shown = square_shown(one_room(["@)"], whole_hand), at(1, 0), :ansi16)
  expect shown.text(0, 1, 4) == " ►► " and stands_out(shown.style(1, 1))
}

test "the palm can be seen on an exit" {
  world = one_room(["@X"], Hand { east: :stiff }).after_step(:east)
  shown = square_shown(world, at(1, 0), :ansi256)
  expect shown.text(1, 0, 2) == "▄▄" and stands_out(shown.style(1, 0))
}

// No character of the board is lost against its background, in 256 colors or in 16.
fn expect_legible(world: World) {
  var frame = Frame.new((width, height))
  draw(edit frame, world)
  shown = as_shown(frame, each(ColorSupport.ansi256, ColorSupport.ansi16))
  for row in 0..height {
    for column in 0..width {
      expect shown.text(column, row, 1) == " " or stands_out(shown.style(column, row))
    }
  }
}

test "every kind of square is legible" {
  // The hand holds a switch, so that one door is open and one is shut.
  plan: List<Text> = [each("@a", "@b"), "#.:OMH^<>v()", "LabABX"]
  expect_legible(one_room(plan, whole_hand).after_step(:east))
}

test "a loose finger or a sweeper is legible wherever it can be" {
  kind = each(Kind.all)
  room = Room {
    plan: [".>)abAB", ".:@"],
    riders: List.filled_by(7, x => (kind, x, 0)),
    sweepers: [(:east, 0, 1), (:east, 1, 1)],
  }

  expect_legible(World.new([room], whole_hand))
}

test "the palm and each finger are legible wherever the hand can be" {
  kind = each(Kind.all)
  hand = Hand { north: kind, west: kind, east: :magnetic, thumb: :stiff }
  plan = each("@..", "@.:", "@.M", "@.H", "@.>", "@.a", "@.b", "@aA", "@bB", "@.X")
  world = one_room([plan], hand).after_step(:east).after_step(:east)
  expect world.spot == at(2, 0)
  expect_legible(world)
}
