// The last screen: the hand on its arm again, drumming the fingers that it brought home.
import extra/term_ui as ui
import extra/tui { Frame, Style }
import ./board
import ./game { Game }
import ./hand { Kind, Socket }
import ./world { World }

const beat = 200ms
const picture_width = 22
const picture_height = 14

// The palm and then the arm, which start on this row.
const palm_row = 5
const palm = ["███▀▀█████▀▀███", "███▄▄█████▄▄███", "█████▄▀▀▀▄█████", " ▀███████████▀ "]
const arm = ["   ▐███████▌", "  ▐█▞▞▞▞▞▞▞█▌", "  ▐█████████▌", "  ▐█████████▌", "▄▄███████████▄▄"]

// The column that a finger stands in, the row below it, and its length.
table pose(socket: Socket) -> (Int, Int, Int) {
  :west  => (0, palm_row, 3)
  :north => (4, palm_row, 4)
  :south => (8, palm_row, 5)
  :east  => (12, palm_row, 4)
  :thumb => (15, palm_row + 3, 3)
}

table joint(kind: Kind) -> Str {
  :magnetic => "▐█▌"
  :springy  => "WWW"
  :stiff    => "║█║"
}

pub fn show(game: Game) {
  // The timer's only job is to make the view run again.
  _ = ui.every("drumming", beat)
  curled = Socket.all[(ui.elapsed().ms() / beat.ms()).floor_mod(Socket.all.size)]
  ui.column(height: :fill, gap: 1, padding: (0, 1), () => {
    ui.label("Click.", style: Style { bold: true }, align: :center)
    ui.row(height: :fixed(picture_height), () => {
      ui.spacer()
      ui.canvas(width: :fixed(picture_width), (edit frame) => draw(edit frame, game.world, curled))
      ui.spacer()
    })

    ui.column(() => for line in summary(game) { ui.label(line, align: :center) })
    ui.label("z undo   m rooms   q quit", style: Style { dim: true }, align: :center)
  })
}

fn summary(game: Game) -> List<Text> {
  [
    "Five fingers, one wrist, and just in time for the morning shift.",
    "You got back to work in {game.move_count().with_noun("move", "moves")}.",
    "Your best rooms add up to {game.records.sum_of_bests().with_noun("move", "moves")}.",
  ]
}

fn draw(edit frame: Frame, world: World, curled: Socket) {
  left = 3
  for row, line in palm {
    frame.put(left, palm_row + row, line, Style { color: board.palm_color })
  }

  for row, line in arm {
    frame.put(left, palm_row + palm.size + row, line, Style { color: :numbered(208) })
  }

  for socket in Socket.all {
    kind = world.finger_in(:socket(socket)) else panic("the arm only takes a whole hand")
    (column, base, length) = pose(socket)
    for height in 1..=(if socket == curled { length - 2 } else { length }) {
      frame.put(left + column, base - height, joint(kind), Style { color: board.color_of(kind) })
    }
  }
}
