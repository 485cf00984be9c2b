// Random play in the real rooms, with the rules in NOTES.md checked after each command.
import ./game { Game }
import ./grid { Direction }
import ./walkthrough
import ./world { Swap, World }

type Command = step(Direction) | wait | swap(Swap) | confirm | undo | restart | choose(u8)

// Random commands rarely get far, so each run starts part of the way along the walkthrough.
fn partway(room: Int, words: Int) -> World {
  var world = walkthrough.arriving_in(room)
  script = walkthrough.solutions[room].words().list()
  walkthrough.play(edit world, script[..words % (script.size + 1)].join(" "))
  world
}

fn obey(edit game: Game, command: Command) {
  match command {
    :step(direction) => _ = game.step(direction)
    :wait => game.wait()
    :swap(swap) => game.swap(swap) catch _ {}
    :confirm => game.confirm_swap()
    :undo => _ = game.undo()
    :restart => game.restart_room()
    :choose(room) => _ = game.choose_room(room % 9)
  }
}

fn check_places(world: World) {
  sweeper_spots = world.sweepers.map(sweeper => sweeper.spot)
  expect not sweeper_spots.has(world.spot)
  expect Set.of(world.fingers.list.map(finger => finger.place)).size == world.fingers.list.size
  for finger in world.fingers.list {
    :ground(spot) = finger.place else continue
    expect not sweeper_spots.has(spot)
    expect world.tile(spot) is :floor | :switch(_) | :belt(_) | :tunnel(_)
      or (world.tile(spot) is :door(_) and finger.kind == :stiff)
  }
}

fn can_leave_square(world: World) -> Bool {
  Direction.all.any(direction => {
    var trial = copy world
    trial.step(direction) != :pull and trial.spot != world.spot
  })
}

test "no play breaks a rule" (head_start: u8, commands: List<Command>) {
  start = partway(each(0..walkthrough.solutions.size), head_start)
  var game = Game.new(start)
  for command in commands {
    before = game.world
    obey(edit game, command)
    after = game.world
    check_places(after)
    expect after.fingers.list.map(finger => finger.kind)
      == start.fingers.list.map(finger => finger.kind)
    if after.is_home { expect after.fingers.fitted_count() == 5 }

    if command is :swap(_) | :confirm {
      expect after.spot == before.spot and after.sweepers == before.sweepers
    }

    if command is :swap(_) and after != before { expect can_leave_square(after) }
  }

  while game.undo() {}
  expect game.world == start
}
