import ./cells { Cells }
import ./hand { Hand, Kind }
import ./helpers { all_hands, one_room }
import ./room { Room }

const panel_width = 24

fn panel(world: World, picked: Slot? = none) -> Cells {
  var frame = Frame.new((panel_width, 16))
  draw(edit frame, world, picked)
  Cells(frame)
}

fn line(shown: Cells, row: Int) -> Text { shown.text(0, row, panel_width).trim() }

// A room in which the hand has these two squares in front of it.
fn facing(direction: Direction, squares: Str, hand: Hand) -> World {
  var symbols = "@{squares}".char_list().map(symbol => "{symbol}")
  if direction is :north | :west { symbols.reverse() }
  one_room(if direction is :east | :west { [symbols.join("")] } else { symbols }, hand)
}

// The squares in front, the finger on that side, the thumb, and what the panel should say.
const offers: List<(Text, Kind?, Kind?, Text)> = [
  ("..", :magnetic, none, "crawl"),
  ("M.", :magnetic, none, "climb"),
  ("H.", :springy, :stiff, "climb"),
  ("O.", :springy, none, "leap the pit"),
  ("L.", :magnetic, :stiff, "pull the lever"),
  ("..", none, :stiff, "no finger"),
  ("M.", :stiff, :magnetic, "needs a magnet"),
  ("O.", :stiff, :springy, "needs a spring"),
  ("H.", :stiff, :magnetic, "needs a grip"),
  ("L.", :stiff, :springy, "needs a grip"),
  ("OM", :springy, none, "nowhere to land"),
  ("A.", :stiff, none, "the door is shut"),
  ("#.", :stiff, none, "blocked"),
  (").", :stiff, none, "blocked"),
]

test "each direction's line names its move, and is bold just when the step works" {
  (squares, leg, thumb, name) = each(offers)
  (direction, row, key, hand) = each(
    (Direction.north, 9, "↑", Hand { north: leg, thumb }),
    (Direction.west, 10, "←", Hand { west: leg, thumb }),
    (Direction.east, 11, "→", Hand { east: leg, thumb }),
    (Direction.south, 12, "↓", Hand { south: leg, thumb }),
  )
  world = facing(direction, squares, hand)
  shown = panel(world)
  expect line(shown, row) == "{key} {name}"

  works = world.after_step(direction) != world
  expect shown.style(3, row).bold == works and shown.style(3, row).dim != works
}

test "it says that the hand can grip just when a ladder would let it on" {
  for hand in all_hands() {
    world = one_room(["#H#", "H@H", "#H#"], hand)
    climbs = Direction.all.any(direction => world.after_step(direction).spot != world.spot)
    expect climbs == (hand.thumb == :stiff and hand != Hand { thumb: :stiff })

    shown = panel(world)
    expect line(shown, 14) == if climbs { "Can grip" } else { "No grip" }
    expect shown.style(1, 14).dim != climbs

    // The palm smiles while the hand can move.
    expect shown.text(10, 4, 4) == if climbs { " ╰╯ " } else { " ╭╮ " }
  }
}

test "each socket shows its own finger, by name and in the portrait" {
  kind = each(Kind.all)
  (hand, title) = each(
    (Hand { north: kind }, "w north"),
    (Hand { thumb: kind }, "e thumb"),
    (Hand { west: kind }, "a west"),
    (Hand { east: kind }, "d east"),
    (Hand { south: kind }, "s south"),
  )
  shown = panel(one_room(["@"], hand))

  // Each socket's title, where that is, and a cell of its finger's picture.
  places = [
    ("w north", (7, 0), (11, 2)),
    ("e thumb", (16, 0), (14, 2)),
    ("a west", (0, 3), (9, 3)),
    ("d east", (16, 3), (14, 3)),
    ("s south", (7, 6), (11, 5)),
  ]
  for (name, (column, row), (x, y)) in places {
    is_fitted = name == title
    expect shown.text(column, row, 8).trim() == name
    expect shown.text(column, row + 1, 8).trim() == if is_fitted { kind.name } else { "empty" }
    expect (shown.text(x, y, 1) != " ") == is_fitted
    expect (shown.style(x, y).color == board.color_of(kind)) == is_fitted
  }
}

test "the floor's label shows the finger underneath, which isn't counted as fitted" {
  (symbol, name) = each(("m", "magnetic"), ("s", "springy"), ("t", "stiff"), (".", "empty"))
  rooms = [Room { plan: ["@{symbol}m"], fingers_needed: 3 }, Room { plan: ["@"] }]
  shown = panel(World.new(rooms, Hand { east: :stiff, thumb: :springy }).after_step(:east))
  expect shown.text(16, 6, 8).trim() == "f floor" and shown.text(16, 7, 8).trim() == name
  expect line(shown, 15) == "Fingers: 2 (need 3)"
}

test "only the picked slot is highlighted, and all are dim where there's no swapping" {
  world = one_room(["@:"], Hand { east: :stiff })
  picked = each(labels).slot
  for label in labels {
    style = panel(world, picked).style(label.column, label.row)
    expect style.reverse == (label.slot == picked) and not style.dim
    expect panel(world.after_step(:east)).style(label.column, label.row).dim
  }
}
