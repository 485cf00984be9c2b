// The key to the board's pictures, for the help.
import extra/tui { Frame, Style }
import ./board
import ./grid { Spot }
import ./hand { Hand }
import ./room { Room }
import ./world { World }

// `symbol` is the thing's symbol in a room's plan.
pub data Entry { symbol: Text, name: Text, caption: Text }

// The sweeper comes first, since `draw` parks one there.
pub const entries = [
  Entry { symbol: ":", name: "Sweeper", caption: "shoves you, and loose fingers" },
  Entry { symbol: ">", name: "Belt", caption: "carries you, and loose fingers" },
  Entry { symbol: ".", name: "Floor", caption: "you can swap fingers here" },
  Entry { symbol: ":", name: "Grating", caption: "you can crawl, but not swap" },
  Entry { symbol: "m", name: "Magnetic finger", caption: "climbs steel" },
  Entry { symbol: "M", name: "Steel", caption: "needs a magnet on that side" },
  Entry { symbol: "s", name: "Springy finger", caption: "leaps a pit" },
  Entry { symbol: "O", name: "Pit", caption: "needs a spring on that side" },
  Entry { symbol: "t", name: "Stiff finger", caption: "makes a thumb or a doorstop" },
  Entry { symbol: "H", name: "Ladder", caption: "needs a grip" },
  Entry { symbol: "a", name: "Switch", caption: "leave any finger on it" },
  Entry { symbol: "A", name: "Door", caption: "opens while its switch is held" },
  Entry { symbol: "L", name: "Lever", caption: "grip it to reverse the belts" },
  Entry { symbol: ")", name: "Tunnel", caption: "a belt that only fingers fit" },
]

// Entries are two to a line, and two rows tall.
pub const height = entries.size
const entry_width = 39

// The pictures come from a sample room, so that they always match the board's.
pub fn draw(edit frame: Frame) {
  samples = entries.map(entry => entry.symbol).join("")
  world = World.new([Room { plan: [samples, "@"], sweepers: [(:east, 0, 0)] }], Hand {})
  for x, entry in entries {
    column = x % 2 * entry_width
    row = x / 2 * 2
    board.draw_square(edit frame, column, row, world, Spot { room: 0, x, y: 0 })
    frame.put(column + 5, row, entry.name, Style { bold: true })
    frame.put(column + 5, row + 1, entry.caption, Style {})
  }
}
