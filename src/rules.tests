// Random play in the real rooms, with the rules in NOTES.md checked after each command.
import random
import ./app { App }
import ./commands { Command, chosen_room, obey }
import ./factory
import ./game { Action, Game }
import ./grid { Direction }
import ./hand { Hand, Socket }
import ./helpers { crowded_factory, whole_hand }
import ./room { Room }
import ./walkthrough
import ./world { Rotation, World }

// Random commands rarely get far, so each run starts part of the way along the walkthrough.
fn partway(room: Int, words: Int) -> World {
  var world = walkthrough.arriving_in(room)
  script = walkthrough.solutions[room].words().list()
  walkthrough.play(edit world, script[..words % (script.size + 1)].join(" "))
  world
}

fn check_places(world: World) {
  sweeper_spots = world.sweepers.map(sweeper => sweeper.spot)
  expect not sweeper_spots.has(world.spot)
  expect Set.of(world.fingers.list.map(finger => finger.place)).size == world.fingers.list.size
  for finger in world.fingers.list {
    :ground(spot) = finger.place else continue
    expect not sweeper_spots.has(spot)
    expect world.tile(spot) is :floor | :switch(_) | :belt(_) | :tunnel(_)
      or (world.tile(spot) is :door(_) and finger.kind == :stiff)
  }
}

fn can_leave_square(world: World) -> Bool {
  Direction.all.any(direction => {
    var trial = copy world
    trial.step(direction) != :pull and trial.spot != world.spot
  })
}

fn expect_resumable(start: World, take game: Game) {
  game.cancel_swap()
  expect Game.replay(start, game.journal.list()) == game
}

test "no play breaks a rule" (head_start: u8, commands: List<Command>) {
  start = partway(each(0..walkthrough.solutions.size), head_start)
  var app = App.new(start)

  // They're given twice over, since many of them change nothing.
  for command in commands + commands {
    before = app.game.world
    obey(edit app, command)
    after = app.game.world
    check_places(after)
    expect after.fingers.list.map(finger => finger.kind)
      == start.fingers.list.map(finger => finger.kind)
    if after.is_home { expect after.fingers.fitted_count() == 5 }

    if command is :swap(_) | :pick(_) | :confirm {
      expect after.spot == before.spot and after.sweepers == before.sweepers
    }

    if command is :swap(_) | :pick(_) and after != before { expect can_leave_square(after) }
  }

  expect_resumable(start, app.game)
  var game = copy app.game
  while game.undo() {}
  expect game.world == start
}

// The counts and the records, from "Counting and going back" in NOTES.md. It keeps whole worlds, in
// plain lists.
data ModelMoment { world: World, visit_start: World, moves: Int = 0, total: Int = 0 }
type Model { moments: List<ModelMoment>, arrivals: Map<Int, ModelMoment>, scores: List<(Int, Int)> }

fn Model.now(self) -> ModelMoment { @moments[@moments.size - 1] }

// `after` is the world that a step, a wait or a swap has led to.
fn Model.obey(edit self, command: Command, after: World) {
  now = @now()
  var next = copy now
  match command {
    :undo => if @moments.size > 1 { _ = @moments.pop() }
    :restart => if now.world != now.visit_start or now.moves != 0 {
      next = ModelMoment { ..now, world: now.visit_start, moves: 0, total: now.total + 1 }
    }
    :choose(number) => next = @arrivals.get(chosen_room(number)) else now
    else => if after != now.world {
      next = ModelMoment { ..now, world: after, moves: now.moves + 1, total: now.total + 1 }
      if after.is_home and not now.world.is_home { @scores.push((after.spot.room, next.moves)) }
      if after.spot.room > now.world.spot.room {
        @scores.push((now.world.spot.room, next.moves))
        next = ModelMoment { world: after, visit_start: after, total: next.total }
        @arrivals[after.spot.room] = next
      }
    }
  }

  if next != now { @moments.push(next) }
}

fn random_command(edit rng: random.Rng) -> Command {
  match rng.below(13) {
    0 => :wait
    1 => :swap(:exchange(:socket(Socket.all[rng.below(5)]), :floor))
    2 => :confirm
    3 => :undo
    4 => :restart
    5 => :choose(u8(rng.below(4)))
    6 => :swap(:rotate(Rotation.all[rng.below(2)]))
    else => :step(Direction.all[rng.below(4)])
  }
}

// Rooms so small that random play crosses them many times, by routes of many lengths.
fn short_factory() -> World {
  rooms = [
    Room { plan: ["@.X", ".m."] },
    Room { plan: [".>X", "@.."] },
    Room { plan: ["@X", ".X"] },
  ]
  World.new(rooms, whole_hand)
}

test "counts, bests and arrivals match a plain model, and the journal gives them back" (seed: u64) {
  var rng = random.new(seed)
  start = if each(true, false) { short_factory() } else { crowded_factory(edit rng) }
  first = ModelMoment { world: start, visit_start: start }
  var app = App.new(start)
  var model = Model { moments: [first], arrivals: Map.of_pairs([(0, first)]), scores: [] }
  for _ in 0..150 {
    command = random_command(edit rng)
    obey(edit app, command)
    game = app.game
    model.obey(command, game.world)
    now = model.now()
    expect game.world == now.world and game.past.size == model.moments.size - 1
    expect game.visit.moves == now.moves and game.move_count() == now.total
    for room, record in game.records.rooms {
      expect (record is not none) == model.arrivals.has(room)
      expect record?.best
        == model.scores.filter(score => score.0 == room).map(score => score.1).min()
    }
  }

  expect_resumable(start, app.game)
}

test "a journal is refused if one of its actions would change nothing" {
  idle = each(
    Action.step(:north),
    :wait,
    :swap(:exchange(:floor, :floor)),
    :undo,
    :restart,
    :choose(0),
    :choose(1),
    :choose(8),
  )
  expect Game.replay(factory.start(), [:step(:east), :undo]) is not none
  expect Game.replay(factory.start(), [:step(:east), :undo, idle]) is none
}

test "a journal is refused if one of its rotations would be" {
  bare = World.new([Room { plan: ["@"] }], Hand {})
  expect Game.replay(bare, [:swap(:rotate(each(Rotation.all)))]) is none
}
