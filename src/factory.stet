// The rooms of the game, from the scrap bin to the arm. room.stet explains the symbols.
import ./hand { Hand }
import ./room { Room }
import ./world { World }

pub fn start() -> World { World.new(rooms, Hand { east: :stiff }) }

const rooms: List<Room> = [scrap_bin]

const scrap_bin = Room {
  name: "The scrap bin",
  story: "You wake in the scrap with one finger, far from your arm. A finger pulls only toward its own side: press d and then s to move it from the east socket to the south.",
  plan: [
    "#############",
    "##...M..###:X",
    "#@...M..###:#",
    "#....M..##::#",
    "#....M..:::##",
    "#..m.M..#####",
    "##...M.######",
    "#############",
  ],
  fingers_needed: 2,
}
