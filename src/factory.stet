// The rooms of the game, from the scrap bin to the arm. room.stet explains the symbols.
import ./hand { Hand }
import ./room { Room }
import ./world { World }

pub fn start() -> World { World.new(rooms, Hand { east: :stiff }) }

const rooms: List<Room> = [
  scrap_bin,
  sorting_line,
  sweeping_hall,
  gantry,
  toll_gates,
  fire_door,
  dispatch,
  workstation,
]

const scrap_bin = Room {
  name: "The scrap bin",
  story: "You wake in the scrap with one finger, far from your arm. A finger pulls only toward "
    + "its own side: press d and then s to move it from the east socket to the south.",
  hint: "Crawl onto the red finger, and fit it in the east socket with f and then d. Once "
    + "you're over the steel, you'll need a finger in the north socket too.",
  plan: [
    "#############",
    "##...M..###:X",
    "#@...M..###:#",
    "#....M..##::#",
    "#....M..:::##",
    "#..m.M..#####",
    "##...M.######",
    "#############",
  ],
  fingers_needed: 2,
}

const sorting_line = Room {
  name: "The sorting line",
  story: "You come in with two fingers for four directions, and can't swap on grating. But the "
    + "belts go where you can't, one square after each step. Space waits a step.",
  hint: "Set off with the magnet north and the stiff finger west. With the spring, you'll want "
    + "it west, the magnet north and the stiff finger south.",
  plan: [
    "X::::########",
    "####M#::O.s.#",
    "####:::##...#",
    "#>>>v######M#",
    "#:##v#>>>v#:#",
    "#:M#>>:##>>:#",
    "#.@:#::######",
    "#.#:::#######",
  ],
  fingers_needed: 3,
}

const sweeping_hall = Room {
  name: "The sweeping hall",
  story: "The sweepers take you for litter, and shove you ahead of them. That's a nuisance, "
    + "unless it's the way you wanted to go.",
  hint: "Fit the spring east, the magnet north and the stiff finger south. Follow the first "
    + "sweeper north. Step out in front of the second when it's coming west.",
  plan: [
    "####::::::::v",
    "####:####M##v",
    "X<<<<#:##:##v",
    "######::::<<<",
    "..####:######",
    ".@:O:::######",
    "..####:######",
    "#^<<<<<######",
  ],
  sweepers: [(:east, 5, 0), (:south, 6, 3)],
  fingers_needed: 3,
}

const gantry = Room {
  name: "The gantry",
  story: "You find a finger at the end of a guarded belt. The lever that reverses the belts is up "
    + "a ladder. Ladders and levers take a grip, and a grip takes a stiff thumb.",
  hint: "For the lever, fit the stiff thumb, the magnet east and the spring north. For the "
    + "exit, you'll need springs east and south, and the magnet north.",
  plan: [
    "^>>>>########",
    "^###:L##:H:##",
    "^###O###M#O##",
    "^#:M:#:O:#::X",
    "^#H###H######",
    "^..@...######",
    "##....))))))#",
    "#############",
  ],
  riders: [(:springy, 11, 6)],
  fingers_needed: 4,
}

const toll_gates = Room {
  name: "The toll gates",
  story: "Two doors, two switches, and no way back. A door is open only while something rests on "
    + "its switch, so two of your fingers will be staying here. Choose well.",
  hint: "The way out takes a grip and two magnets, so the springs stay. Switch B takes both "
    + "springs to reach, so go there first.",
  plan: [
    "#b:O:####:M:X",
    "#v##O####M###",
    "#v##:###H:###",
    "#>>>@m>AB####",
    "####:^#######",
    "####O^#######",
    "####:^#######",
    "####:a#######",
  ],
  fingers_needed: 3,
}

const fire_door = Room {
  name: "The fire door",
  story: "You can't spare another finger, so whatever holds this switch has to be fetched again. "
    + "A stiff finger that's left in a doorway stops the door from closing.",
  hint: "Leave a magnet on the switch, and the stiff finger in the doorway. Go back for that "
    + "magnet with the other one, and collect the doorstop on your way through.",
  plan: [
    "########.s###",
    "##v:M::A..###",
    "##v###:##O#:X",
    "##v###:##:#H#",
    "..v#:M:##:M:#",
    "@.a::########",
    "...##########",
    "#############",
  ],
  fingers_needed: 4,
}

const dispatch = Room {
  name: "Dispatch",
  story: "The switch is on the wrong side of its door, at the end of a tunnel that only a finger "
    + "would fit through. The sweeper tidies away anything that's left in its lane.",
  hint: "Put the stiff finger down where the sweeper will push it east, and get out of the way. "
    + "The long way round takes magnets south and north, and a spring east.",
  plan: [
    "#############",
    "#.....))))a.#",
    "###.######..:",
    "#...######.#O",
    "#@..######A#:",
    "##M#######M#H",
    "##::O::O:::#X",
    "#############",
  ],
  sweepers: [(:east, 1, 1)],
  fingers_needed: 4,
}

const workstation = Room {
  name: "The workstation",
  story: "There it is: your arm, hanging over its bench with an empty wrist. It wants five "
    + "fingers, and you came in with four.",
  hint: "Leave a spare finger on A, and ride the sweeper to the lever with a magnet north. Pull "
    + "it, let the finger out, and pull it again. Door B then needs one stiff finger as a "
    + "doorstop, and the other as a thumb.",
  plan: [
    "b:M:##:M::H:#",
    "v##O##O####M#",
    "v##H##:##X::#",
    ">>..@.B######",
    "##a...)))#L##",
    "#####A####M##",
    "###::::::::::",
    "#############",
  ],
  riders: [(:stiff, 8, 4)],
  sweepers: [(:east, 3, 6)],
}
