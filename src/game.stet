// A game in progress. It stands between the player and the world, keeps the past for undo, and
// holds back a swap that would strand the hand until the player has agreed to it.
import bytes { Bytes }
import ./grid { Direction }
import ./hand { Move }
import ./history { History }
import ./records { Records }
import ./visit { Visit }
import ./world { Swap, World }

// Something that the player did, and that changed the game. A swap has had any yes that it needed.
pub type Action = step(Direction) | wait | swap(Swap) | undo | restart | choose(Size)
pub Action is Bytes { is_saved = true }

// All that an undo puts back.
pub data Snapshot { world: World, visit: Visit }

pub type Game {
  pub readonly world: World,
  pub readonly visit: Visit,
  // How things stood before each change.
  pub readonly past: History<Snapshot>,
  pub readonly records: Records,
  // Every change so far, even one that was undone. It's all that has to be saved (see `replay`).
  pub readonly journal: History<Action>,
  // The swap that the player is being warned about.
  pub readonly risky_swap: Swap? = none,
}
  // The swap that the player is asked about can still be made.
  claim if @risky_swap is some(swap) { @world.refusal(swap) is none }

  // Every change can be undone, and nothing else is kept for undo.
  claim every method except [undo, repeat] {
    was = (old self).now()
    before = (old @past).items()
    @past.items() == if @now() == was { before } else { before + [was] }
  }

  // Only a yes, or going back to an earlier moment, can refit the hand so that it can't move.
  // The last three are private, and their callers answer for what they give them.
  claim every method except [
    confirm_swap,
    undo,
    restart_room,
    choose_room,
    advance,
    make_move,
    repeat,
  ] {
    @world.fingers.hand() == (old @world).fingers.hand() or @world.can_move()
  }

pub fn Game.new(take world: World) -> Game {
  visit = Visit.new(world, 0)
  Game { world, visit, past: History.new(), records: Records.new(visit), journal: History.new() }
}

// Resumes a game by playing its journal again, so the rules hold of it as they do of any other.
// Returns none if an action changes nothing, since no journal has one like that.
pub fn Game.replay(take start: World, actions: [Action]) -> Game? {
  var game = Game.new(start)
  for done, action in actions {
    game.repeat(action)
    if game.journal.size == done { return none }
  }

  game
}

fn Game.repeat(edit self, action: Action) {
  match action {
    :step(direction) => _ = @step(direction)
    :wait => @wait()
    :swap(swap) => {
      @swap(swap) catch _ { return }
      @confirm_swap()
    }
    :undo => _ = @undo()
    :restart => @restart_room()
    :choose(room) => _ = @choose_room(room)
  }
}

pub fn Game.now(self) -> Snapshot { Snapshot { world: @world, visit: @visit } }

// The ending's count. Moves that were undone don't count.
pub fn Game.move_count(self) -> Size { @visit.total_moves() }

// Only a change is kept, so that every undo does something.
fn Game.advance(edit self, action: Action, take next: Snapshot) {
  @risky_swap = none
  before = @now()
  if next == before { return }

  @journal.push(action)
  @past.push(before)
  (@world, @visit) = (next.world, next.visit)
}

// Counts the step, wait or swap that led to this world, unless it changed nothing.
fn Game.make_move(edit self, action: Action, take after: World) {
  @risky_swap = none
  if after == @world { return }

  var visit = Visit { ..@visit, moves: @visit.moves + 1 }
  has_left = after.spot.room != @world.spot.room
  if has_left or after.is_home != @world.is_home { @records.finish(@world.spot.room, visit.moves) }
  if has_left {
    visit = Visit.new(after, visit.total_moves())
    @records.enter(visit)
  }

  @advance(action, Snapshot { world: after, visit })
}

pub fn Game.step(edit self, direction: Direction) -> Move {
  claim result == (old @world).move(direction)
  claim if (old @world).after_step(direction) returns after { identical(@world, after) }

  var after = copy @world
  move = after.step(direction)
  @make_move(:step(direction), after)
  move
}

pub fn Game.wait(edit self) {
  claim if (old @world).after_wait() returns after { identical(@world, after) }

  var after = copy @world
  after.wait()
  @make_move(:wait, after)
}

// Makes the swap at once if it's safe, and otherwise leaves it in `risky_swap`.
pub fn Game.swap(edit self, swap: Swap) {
  // A swap that goes through by itself leaves the hand a way to go.
  claim identical(@world, old @world) or @world.can_move()

  // An allowed swap is never dropped: it's either made or warned about.
  claim fails == ((old @world).refusal(swap) is not none)
  claim if fails { identical(@world, old @world) and @risky_swap is none }
  claim if succeeds and @risky_swap is none {
    @world.finger_in(swap.first) == (old @world).finger_in(swap.second)
  }

  // The warning comes just when it's true, and a safe swap is made with nothing else changed.
  claim if (old @world).after_swap(swap) returns after {
    if after.can_move() {
      @risky_swap is none and identical(@world, after)
    } else {
      @risky_swap == swap
    }
  }

  // Nothing has happened yet when the warning appears.
  claim if @risky_swap is some(held) { held == swap and identical(@world, old @world) }

  @risky_swap = none
  var after = copy @world
  after.swap(swap)
  if after.can_move() { @make_move(:swap(swap), after) } else { @risky_swap = swap }
}

pub fn Game.confirm_swap(edit self) {
  // A yes makes the swap that was warned about, once, and does nothing if there's no warning.
  claim if old @risky_swap is some(held) { identical(@world, (old @world).after_swap(held)) }
  claim if old @risky_swap is none { identical(@world, old @world) }
  claim @risky_swap is none

  swap = @risky_swap else return
  var after = copy @world
  after.swap(swap) catch _ { panic("the world hasn't changed since this swap was tried") }
  @make_move(:swap(swap), after)
}

pub fn Game.cancel_swap(edit self) {
  claim identical(self, Game { ..old self, risky_swap: none })

  @risky_swap = none
}

// Returns false if there's nothing to undo.
pub fn Game.undo(edit self) -> Bool {
  claim result == ((old @past).size > 0)
  claim if result {
    @past.items() + [@now()] == (old @past).items()
  } else {
    identical(@world, old @world)
  }

  @risky_swap = none
  Snapshot { world, visit } = @past.pop() else return false
  @journal.push(:undo)
  (@world, @visit) = (world, visit)
  true
}

// Goes back to the start of this visit. That's a move for the ending, and can be undone too.
pub fn Game.restart_room(edit self) {
  // A restart never costs the player an earlier room.
  claim @world.spot.room == (old @world).spot.room
  claim @world == (old @visit).start and @visit.moves == 0
  claim @move_count() == (old self).move_count() + if (old @visit).moves == 0 { 0 } else { 1 }

  @risky_swap = none
  if @visit.moves == 0 { return }

  visit = Visit { start: @visit.start, earlier_moves: @move_count() + 1 }
  @advance(:restart, Snapshot { world: visit.start, visit })
}

// Goes back to the hand's latest arrival in this room. That isn't a move, but it can be undone.
// Returns false if the hand has never been there.
pub fn Game.choose_room(edit self, room: Size) -> Bool {
  claim if (old @records).rooms.get(room) is some(some(record)) {
    result and @world == record.arrival.start and @visit == record.arrival
  } else {
    not result and identical(@now(), (old self).now())
  }

  @risky_swap = none
  some(some(record)) = @records.rooms.get(room) else return false
  @advance(:choose(room), Snapshot { world: record.arrival.start, visit: record.arrival })
  true
}
