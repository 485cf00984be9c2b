// A game in progress. It stands between the player and the world, keeps the past for undo, and
// holds back a swap that would strand the hand until the player has agreed to it.
import ./fingers { are_same_fingers }
import ./grid { Direction }
import ./hand { Move }
import ./history { History }
import ./records { Records, keeps_achievements }
import ./visit { Visit }
import ./world { Swap, World }

// Something that the player did, and that changed the game. A swap has had any yes that it needed.
pub type Action = step(Direction) | wait | swap(Swap) | undo | restart | choose(Size)

// All that an undo puts back.
pub data Snapshot { world: World, visit: Visit }

pub type Game {
  pub readonly world: World,
  pub readonly visit: Visit,
  // How things stood before each change.
  pub readonly past: History<Snapshot>,
  pub readonly records: Records,
  // Every change so far, even one that was undone. It's all that has to be saved (see `replay`).
  pub readonly journal: History<Action>,
  // The swap that the player is being warned about.
  pub readonly risky_swap: Swap? = none,
}
  // The swap that the player is asked about can still be made.
  claim if @risky_swap is some(swap) { @world.refusal(swap) is none }

  // Wherever an undo, a restart or a choice could lead, the factory has the same fingers.
  claim belongs_with(@world, @world, @visit)
  claim every earlier in @past.items() { belongs_with(@world, earlier.world, earlier.visit) }
  claim @records.rooms.size == @world.rooms.size
  claim every room in 0..@records.rooms.size {
    if @records.rooms[room] is some(record) {
      belongs_with(@world, record.arrival.start, record.arrival)
        and record.arrival.start.spot.room == room
        and record.arrival.moves == 0
    }
  }

  // So no command loses a finger, adds one or changes its kind.
  claim every method {
    are_same_fingers((old @world).fingers.list, @world.fingers.list)
  }

  // No command takes away a reached room or a best, and only a step or a wait gives one.
  claim every method { keeps_achievements(old @records, @records) }
  claim every method except [step, wait, make_move, repeat] { identical(@records, old @records) }

  // A step, a wait or a swap is counted, and a best is the count with which a room was finished.
  claim every method except [undo, restart_room, choose_room, advance, repeat] {
    is_counted(old self, self)
  }

  // Nothing that has to be saved changes without an entry in the journal.
  claim every method {
    @journal.size == (old @journal).size + 1
      or (identical(@journal, old @journal)
        and @now() == (old self).now()
        and @past.items() == (old @past).items()
        and identical(@records, old @records))
  }

  // Every change can be undone, and nothing else is kept for undo.
  claim every method except [undo, repeat] {
    was = (old self).now()
    before = (old @past).items()
    @past.items() == if @now() == was { before } else { before + [was] }
  }

  // Only a yes, or going back to an earlier moment, can refit the hand so that it can't move.
  // The last four are private, and their callers answer for what they give them.
  claim every method except [
    confirm_swap,
    undo,
    restart_room,
    choose_room,
    advance,
    make_move,
    repeat,
    repeat_swap,
  ] {
    @world.fingers.hand() == (old @world).fingers.hand() or @world.can_move()
  }

// This world and its visit are of the same factory as `present`, with the same fingers.
spec fn belongs_with(present: World, world: World, visit: Visit) -> Bool {
  are_same_fingers(present.fingers.list, world.fingers.list)
    and are_same_fingers(present.fingers.list, visit.start.fingers.list)
    and world.rooms.size == present.rooms.size
    and visit.start.rooms.size == present.rooms.size
    and visit.start.spot.room == world.spot.room
    and (visit.moves > 0 or visit.start == world)
}

spec fn is_counted(before: Game, after: Game) -> Bool {
  if after.world == before.world {
    return after.visit == before.visit and identical(after.records, before.records)
  }

  (from, to) = (before.world.spot.room, after.world.spot.room)
  moves = before.visit.moves + 1
  has_finished = to != from or (after.world.is_home and not before.world.is_home)
  after.visit.earlier_moves + after.visit.moves == before.visit.earlier_moves + moves
    and after.visit.moves == (if to == from { moves } else { 0 })
    and after.visit.start == (if to == from { before.visit.start } else { after.world })
    and after.records.rooms.size == before.records.rooms.size
    and every room in 0..before.records.rooms.size {
      (was, now) = (before.records.rooms[room], after.records.rooms[room])
      (if room == to and to != from {
        now?.arrival == after.visit
      } else {
        now?.arrival == was?.arrival
      })
        and if room == from and has_finished {
          now?.best is some(best) and best == min(was?.best else moves, moves)
        } else {
          now?.best == was?.best
        }
    }
}

// The journal has gained this action if the game has changed, and is otherwise as it was.
spec fn is_journaled(before: Game, after: Game, action: Action) -> Bool {
  earlier = before.journal.items()
  after.journal.items()
    == if after.past.size == before.past.size { earlier } else { earlier + [action] }
}

pub fn Game.new(take world: World) -> Game {
  claim result.move_count() == 0 and result.journal.size == 0
  claim every record in result.records.rooms { record?.best is none }

  visit = Visit.new(world, 0)
  Game { world, visit, past: History.new(), records: Records.new(visit), journal: History.new() }
}

// Resumes a game by playing its journal again, so the rules hold of it as they do of any other.
// Returns none if an action changes nothing, since no journal has one like that.
pub fn Game.replay(start: World, actions: [Action]) -> Game? {
  claim if result is some(game) {
    game.journal.items() == actions
      and game.risky_swap is none
      and are_same_fingers(start.fingers.list, game.world.fingers.list)
  }

  var game = Game.new(start)
  for done, action in actions {
    game.repeat(action)
    if game.journal.size == done { return none }
  }

  game
}

fn Game.repeat(edit self, action: Action) {
  claim is_journaled(old self, self, action) and @risky_swap is none

  match action {
    :step(direction) => _ = @step(direction)
    :wait => @wait()
    :swap(swap) => @repeat_swap(swap)
    :undo => _ = @undo()
    :restart => @restart_room()
    :choose(room) => _ = @choose_room(room)
  }
}

// A swap in the journal has had any yes that it needed.
fn Game.repeat_swap(edit self, swap: Swap) {
  claim is_journaled(old self, self, :swap(swap)) and @risky_swap is none

  @swap(swap) catch _ { return }
  @confirm_swap()
}

pub fn Game.now(self) -> Snapshot { Snapshot { world: @world, visit: @visit } }

// The ending's count. Moves that were undone don't count.
pub fn Game.move_count(self) -> Size { @visit.total_moves() }

// Only a change is kept, so that every undo does something.
fn Game.advance(edit self, action: Action, take next: Snapshot) {
  proved require belongs_with(@world, next.world, next.visit)
  claim identical(@now(), next) and identical(@records, old @records) and @risky_swap is none
  claim is_journaled(old self, self, action)

  @risky_swap = none
  before = @now()
  if next == before { return }

  @journal.push(action)
  @past.push(before)
  (@world, @visit) = (next.world, next.visit)
}

// Counts the step, wait or swap that led to this world, unless it changed nothing.
fn Game.make_move(edit self, action: Action, take after: World) {
  proved require are_same_fingers(@world.fingers.list, after.fingers.list)
  proved require after.rooms.size == @world.rooms.size
  claim identical(@world, after) and @risky_swap is none
  claim is_journaled(old self, self, action)

  @risky_swap = none
  if after == @world { return }

  var visit = Visit { ..@visit, moves: @visit.moves + 1 }
  has_left = after.spot.room != @world.spot.room
  if has_left or (after.is_home and not @world.is_home) {
    @records.finish(@world.spot.room, visit.moves)
  }

  if has_left {
    visit = Visit.new(after, visit.total_moves())
    @records.enter(visit)
  }

  @advance(action, Snapshot { world: after, visit })
}

pub fn Game.step(edit self, direction: Direction) -> Move {
  claim result == (old @world).move(direction) and @risky_swap is none
  claim is_journaled(old self, self, :step(direction))
  claim if (old @world).after_step(direction) returns after { identical(@world, after) }

  var after = copy @world
  move = after.step(direction)
  @make_move(:step(direction), after)
  move
}

pub fn Game.wait(edit self) {
  claim is_journaled(old self, self, :wait)
  claim if (old @world).after_wait() returns after { identical(@world, after) }

  var after = copy @world
  after.wait()
  @make_move(:wait, after)
}

// Makes the swap at once if it's safe, and otherwise leaves it in `risky_swap`.
pub fn Game.swap(edit self, swap: Swap) {
  claim is_journaled(old self, self, :swap(swap))

  // A swap that goes through by itself leaves the hand a way to go.
  claim identical(@world, old @world) or @world.can_move()

  // An allowed swap is never dropped: it's either made or warned about.
  claim fails == ((old @world).refusal(swap) is not none)
  claim if fails { identical(@world, old @world) and @risky_swap is none }

  // The warning comes just when it's true, and a safe swap is made with nothing else changed.
  claim if (old @world).after_swap(swap) returns after {
    if after.can_move() {
      @risky_swap is none and identical(@world, after)
    } else {
      @risky_swap == swap
    }
  }

  // Nothing has happened yet when the warning appears.
  claim if @risky_swap is some(held) { held == swap and identical(@world, old @world) }

  @risky_swap = none
  var after = copy @world
  after.swap(swap)
  if after.can_move() { @make_move(:swap(swap), after) } else { @risky_swap = swap }
}

pub fn Game.confirm_swap(edit self) {
  // A yes makes the swap that was warned about, once, and does nothing if there's no warning.
  claim if old @risky_swap is some(held) { identical(@world, (old @world).after_swap(held)) }
  claim if old @risky_swap is none { identical(@world, old @world) }
  claim if old @risky_swap is some(held) { is_journaled(old self, self, :swap(held)) }
  claim @risky_swap is none

  swap = @risky_swap else return
  var after = copy @world
  after.swap(swap) catch _ { panic("the world hasn't changed since this swap was tried") }
  @make_move(:swap(swap), after)
}

pub fn Game.cancel_swap(edit self) {
  claim identical(self, Game { ..old self, risky_swap: none })

  @risky_swap = none
}

// Returns false if there's nothing to undo.
pub fn Game.undo(edit self) -> Bool {
  claim is_journaled(old self, self, :undo)
  claim result == ((old @past).size > 0)
  claim if result {
    @past.items() + [@now()] == (old @past).items()
  } else {
    identical(@world, old @world)
  }

  @risky_swap = none
  Snapshot { world, visit } = @past.pop() else return false
  @journal.push(:undo)
  (@world, @visit) = (world, visit)
  true
}

// Goes back to the start of this visit. That's a move for the ending, and can be undone too.
pub fn Game.restart_room(edit self) {
  claim is_journaled(old self, self, :restart)

  // A restart never costs the player an earlier room.
  claim @world.spot.room == (old @world).spot.room
  claim @world == (old @visit).start and @visit.moves == 0
  claim @move_count() == (old self).move_count() + if (old @visit).moves == 0 { 0 } else { 1 }

  @risky_swap = none
  if @visit.moves == 0 { return }

  visit = Visit { start: @visit.start, earlier_moves: @move_count() + 1 }
  @advance(:restart, Snapshot { world: visit.start, visit })
}

// Goes back to the hand's latest arrival in this room. That isn't a move, but it can be undone.
// Returns false if the hand has never been there.
pub fn Game.choose_room(edit self, room: Size) -> Bool {
  claim is_journaled(old self, self, :choose(room))
  claim if (old @records).rooms.get(room) is some(some(record)) {
    result and @world == record.arrival.start and @visit == record.arrival
  } else {
    not result and identical(@now(), (old self).now())
  }

  @risky_swap = none
  some(some(record)) = @records.rooms.get(room) else return false
  @advance(:choose(room), Snapshot { world: record.arrival.start, visit: record.arrival })
  true
}
