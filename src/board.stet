// Draws the room that the hand is in. Every kind of thing has its own shape, so the board can be
// read with no colors. It then takes the hand's panel to tell which fingers are fitted.
import extra/tui { Color, Frame, Run, Style }
import ./grid { Direction, Spot }
import ./hand { Hand, Kind }
import ./room { Circuit }
import ./world { World }

// The largest room, in squares.
pub const room_columns = 13
pub const room_rows = 8

// A square is 4 by 2 characters, which looks about square.
const square_width = 4
const square_height = 2
pub const width = room_columns * square_width
pub const height = room_rows * square_height

pub const palm_color = Color.numbered(230)
const floor_color = Color.numbered(237)
const shadow_color = Color.numbered(234)

pub table color_of(kind: Kind) -> Color {
  :magnetic => :numbered(203)
  :springy  => :numbered(119)
  :stiff    => :numbered(75)
}

data Sprite { top: Text, bottom: Text, style: Style }

fn sprite(top: Str, bottom: Str, color: Color, background: Color = shadow_color) -> Sprite {
  Sprite { top, bottom, style: Style { color, background } }
}

pub fn draw(edit frame: Frame, world: World) {
  for y in 0..room_rows {
    for x in 0..room_columns {
      spot = Spot { room: world.spot.room, x, y }
      draw_square(edit frame, x * square_width, y * square_height, world, spot)
    }
  }
}

pub fn draw_square(edit frame: Frame, column: Int, row: Int, world: World, spot: Spot) {
  ground = ground_sprite(world, spot)
  background = ground.style.background
  if spot == world.spot {
    draw_hand(edit frame, column, row, world.fingers.hand(), background)
  } else if world.sweeper_at(spot) is some(sweeper) {
    draw_sprite(edit frame, column, row, sweeper_sprite(sweeper.heading, background))
  } else if world.fingers.at(:ground(spot)) is some(kind) {
    draw_sprite(edit frame, column, row, finger_sprite(kind, background))
  } else {
    draw_sprite(edit frame, column, row, ground)
  }
}

fn draw_sprite(edit frame: Frame, column: Int, row: Int, shown: Sprite) {
  frame.put(column, row, shown.top, shown.style)
  frame.put(column, row + 1, shown.bottom, shown.style)
}

// Ground that needs a certain finger has that finger's color.
fn ground_sprite(world: World, spot: Spot) -> Sprite {
  match world.tile(spot) {
    :wall => {
      // A wall shows its shaded face where it ends.
      face = if world.tile(spot.next(:south)) == :wall { "░░░░" } else { "▄▄▄▄" }
      sprite("░░░░", face, :numbered(235), :numbered(60))
    }
    :floor => sprite("    ", "   .", :numbered(242), floor_color)
    :grating => sprite("┼┼┼┼", "┼┼┼┼", :numbered(239))
    :pit => sprite("▛▀▀▜", "▙▄▄▟", :numbered(65), :numbered(16))
    :steel => sprite("o══o", "o══o", color_of(:magnetic), :numbered(52))
    :ladder => sprite("╟──╢", "╟──╢", color_of(:stiff), :numbered(17))
    :belt(built) => {
      arrows = belt_arrows(world.running(built))
      sprite(arrows, arrows, :numbered(178), :numbered(58))
    }
    :tunnel(built) =>
      sprite("████", belt_arrows(world.running(built)), :numbered(178), :numbered(58))
    :lever => sprite(if world.is_reversed { "o\\  " } else { "  /o" }, "▐██▌", color_of(:stiff))
    :switch(circuit) => switch_sprite(circuit)
    :door(circuit) => door_sprite(circuit, world.is_door_open(spot, circuit))
    :exit => exit_sprite(world)
  }
}

// The sign is lit by reversing it, which leaves a dark background for a hand that stands there.
fn exit_sprite(world: World) -> Sprite {
  Sprite {
    top: if world.is_in_last_room() { "ARM!" } else { "EXIT" },
    bottom: " ×{world.fingers_needed()} ",
    style: Style { color: :numbered(222), background: shadow_color, reverse: true },
  }
}

// A bright color and a dark one.
table circuit_colors(circuit: Circuit) -> (Color, Color) {
  :a => (:numbered(213), :numbered(53))
  :b => (:numbered(87), :numbered(23))
}

fn switch_sprite(circuit: Circuit) -> Sprite {
  (bright, dark) = circuit_colors(circuit)
  sprite("╭{circuit.name.upper_ascii().repeat(2)}╮", "╰──╯", bright, dark)
}

fn door_sprite(circuit: Circuit, is_open: Bool) -> Sprite {
  (bright, dark) = circuit_colors(circuit)
  if is_open { return sprite("┌  ┐", "└  ┘", bright, dark) }
  sprite("█{circuit.name.upper_ascii().repeat(2)}█", "████", bright, dark)
}

table belt_arrows(direction: Direction) -> Str {
  :north => " ▲▲ "
  :west  => " ◄◄ "
  :east  => " ►► "
  :south => " ▼▼ "
}

// The brush is at the front.
fn sweeper_sprite(heading: Direction, background: Color) -> Sprite {
  (top, bottom) = match heading {
    :north => ("▒▒▒▒", "█▲▲█")
    :west => ("▒◄██", "▒◄██")
    :east => ("██►▒", "██►▒")
    :south => ("█▼▼█", "▒▒▒▒")
  }

  sprite(top, bottom, :numbered(208), background)
}

fn finger_sprite(kind: Kind, background: Color) -> Sprite {
  (picture, name) = match kind {
    :magnetic => ("o━━C", "mag ")
    :springy => ("oWW━", "spr ")
    :stiff => ("o━━━", "stf ")
  }

  Sprite {
    top: picture,
    bottom: name,
    style: Style { color: color_of(kind), background, bold: true },
  }
}

// The palm is in the middle, with each finger on its own side and the thumb at the top right. A
// half block shows two of those parts, one in its color and one in its background.
fn draw_hand(edit frame: Frame, column: Int, row: Int, hand: Hand, ground: Color) {
  paint = Paint { ground }
  top = [
    paint.finger("▄", hand.west),
    paint.palm("▄▄", hand.north),
    if hand.east is none {
      paint.finger("▀", hand.thumb)
    } else {
      paint.finger("▄", hand.east, hand.thumb)
    },
  ]
  bottom = [
    paint.finger("▀", hand.west),
    paint.palm("▀▀", hand.south),
    paint.finger("▀", hand.east),
  ]

  // `put_row` would drop a blank at the end, and with it the ground's color.
  for part, offset in [0, 1, 3] {
    frame.put(column + offset, row, top[part].text, top[part].style)
    frame.put(column + offset, row + 1, bottom[part].text, bottom[part].style)
  }
}

// The ground shows through wherever a socket is empty.
data Paint { ground: Color }

fn Paint.color(self, finger: Kind?) -> Color { finger.map(kind => color_of(kind)) else @ground }

fn Paint.palm(self, blocks: Str, behind: Kind?) -> Run {
  Run { text: blocks, style: Style { color: palm_color, background: @color(behind) } }
}

fn Paint.finger(self, block: Str, finger: Kind?, behind: Kind? = none) -> Run {
  style = Style { color: @color(finger), background: @color(behind) }
  Run { text: if finger is none { " " } else { block }, style }
}
