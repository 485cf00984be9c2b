// A way through each room, and a player for it.
import /test/tty
import ./factory
import ./grid { Direction }
import ./world { Slot, Swap, World }

// Arrows are ^ < > and v, a wait is _, and a pair of letters is the two keys of a swap.
pub const solutions: List<Text> = [
  ">> ds vvv ws df ^>>>>>>>^>^^>",
  "wa < wa wd ^^^_>_>^_>>^^^^ ad < as af <<<v<<^^<<<<",
  "_____________ ad >>>>^^>>>^^^____vv___",
  "wd as < ae ^^>>^>^________>>>>> wd ds v df ^>^^>^^>>v>>",
  "wd as ^^<< ws af vv>vvv> wd sf ^^ df >>^>^^>>>",
  ">> we ef >>^>>^^^> wf ad <<<<<___ wf ad >>^>>^^^> ef >^> sf vvv>>^^>",
  "____^>>^^ wa ds ef vv<v wa vv>>>>>>^^^^^ ds ef >v>vvv",
  "______________v as << af >>> ds vv____^^__^v____^^ wa df <<< wf ^>^^<<< af v_>>>>> as df <<<^^<<< ad sf v_>>>>> af ^^>>>>>vv<<",
]

table direction_for(symbol: u8) -> Direction? {
  '^'  => :north
  '<'  => :west
  '>'  => :east
  'v'  => :south
  else => none
}

table slot_for(symbol: u8) -> Slot? {
  'w'  => :socket(:north)
  'a'  => :socket(:west)
  'd'  => :socket(:east)
  's'  => :socket(:south)
  'e'  => :socket(:thumb)
  'f'  => :floor
  else => none
}

pub fn play(edit world: World, solution: Str) {
  for word in solution.words() {
    if slot_for(word[0]) is some(first) and slot_for(word[1]) is some(second) {
      world.swap(:exchange(first, second))
      expect world.can_move()  // A warning would stop the keys that follow.
      continue
    }

    for symbol in word.bytes {
      if direction_for(symbol) is some(direction) {
        _ = world.step(direction)
      } else {
        world.wait()
      }
    }
  }
}

// A room's solution, with each step, wait or swap by itself.
pub fn commands(room: Int) -> List<Text> {
  solutions[room].words().list().flat_map(word => {
    size = if slot_for(word[0]) is none { 1 } else { 2 }
    word.bytes.chunks(size).map(command => command.utf8_lossy())
  })
}

// The factory as the walkthrough finds it on entering this room.
pub fn arriving_in(room: Int) -> World {
  var world = factory.start()
  for solution in solutions[..room] { play(edit world, solution) }
  world
}

// The whole walkthrough, as a terminal would send it.
pub fn keystrokes() -> Text { keys_for(solutions.join("")) }

pub fn keys_for(solution: Str) -> Text {
  solution
    .replace(" ", "")
    .replace("_", " ")
    .replace("^", tty.up)
    .replace("v", tty.down)
    .replace(">", tty.right)
    .replace("<", tty.left)
}
