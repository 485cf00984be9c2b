// Draws the hand up close: what's in each socket, and the moves that follow from that.
import extra/tui { Frame, Style }
import ./board
import ./grid { Direction }
import ./hand { Socket }
import ./words
import ./world { Slot, World }

// A slot's key, and where its label goes. The keys lie on the keyboard as the sockets do here.
pub data Label { slot: Slot, key: Char, title: Text, column: Int, row: Int }

pub const labels = [
  Label { slot: :socket(:north), key: 'w', title: "north", column: 7, row: 0 },
  Label { slot: :socket(:thumb), key: 'e', title: "thumb", column: 16, row: 0 },
  Label { slot: :socket(:west), key: 'a', title: "west", column: 0, row: 3 },
  Label { slot: :socket(:east), key: 'd', title: "east", column: 16, row: 3 },
  Label { slot: :socket(:south), key: 's', title: "south", column: 7, row: 6 },
  Label { slot: :floor, key: 'f', title: "floor", column: 16, row: 6 },
]

// A fitted finger's column, row and lines.
table finger_picture(socket: Socket) -> (Int, Int, [Str; 2]) {
  :north => (11, 1, ["", "▐▌"])
  :thumb => (14, 1, ["", "▄▀"])
  :west  => (8, 3, ["▄▄", "▀▀"])
  :east  => (14, 3, ["▄▄", "▀▀"])
  :south => (11, 5, ["▐▌", ""])
}

table arrow(direction: Direction) -> Str {
  :north => "↑"
  :west  => "←"
  :east  => "→"
  :south => "↓"
}

const moves_row = 9

pub fn draw(edit frame: Frame, world: World, picked: Slot?) {
  draw_portrait(edit frame, world)
  for label in labels { draw_label(edit frame, world, label, picked == label.slot) }
  draw_moves(edit frame, world)
}

fn draw_portrait(edit frame: Frame, world: World) {
  palm = Style { color: board.palm_color, reverse: true }
  frame.put(10, 3, "o  o", palm)
  frame.put(10, 4, if world.can_move() { " ╰╯ " } else { " ╭╮ " }, palm)
  for socket in Socket.all {
    kind = world.finger_in(:socket(socket)) else continue
    (column, row, lines) = finger_picture(socket)
    for below, line in lines {
      frame.put(column, row + below, line, Style { color: board.color_of(kind) })
    }
  }
}

fn draw_label(edit frame: Frame, world: World, label: Label, is_picked: Bool) {
  title_style = Style { dim: not world.is_steady(), reverse: is_picked }
  frame.put(label.column, label.row, "{label.key} {label.title}", title_style)
  if world.finger_in(label.slot) is some(kind) {
    style = Style { color: board.color_of(kind), bold: true }
    frame.put(label.column, label.row + 1, kind.name, style)
  } else {
    frame.put(label.column, label.row + 1, "empty", Style { dim: true })
  }
}

fn draw_moves(edit frame: Frame, world: World) {
  for row, direction in Direction.all {
    move = world.move(direction)
    is_pushed_back = world.is_pushed_back(direction)
    name = if is_pushed_back { words.pushed_back_name } else { words.move_name(move) }
    goes_nowhere = is_pushed_back or move is :blocked(_)
    style = Style { dim: goes_nowhere, bold: not goes_nowhere }
    frame.put(1, moves_row + row, "{arrow(direction)} {name}", style)
  }

  can_grip = Direction.all.any(direction => world.fingers.hand().can_grip(direction))
  frame.put(1, moves_row + 5, if can_grip { "Can grip" } else { "No grip" }, Style {
    dim: not can_grip,
  })

  count = "Fingers: {world.fingers.fitted_count()} (need {world.fingers_needed()})"
  frame.put(1, moves_row + 6, count, Style {})
}
