// A game in progress. It stands between the player and the world, keeps the past for undo, and
// holds back a swap that would strand the hand until the player has agreed to it.
import ./grid { Direction }
import ./hand { Move }
import ./history { History }
import ./world { Swap, World }

pub type Game {
  pub readonly world: World,
  // The world before each move.
  pub readonly past: History,
  // The swap that the player is being warned about.
  pub readonly risky_swap: Swap? = none,
}
  // The swap that the player is asked about can still be made.
  claim if @risky_swap is some(swap) { @world.refusal(swap) is none }

  // Every change can be undone, and nothing else is kept for undo.
  claim every method except [undo] {
    before = (old @past).worlds()
    @past.worlds() == if @world == old @world { before } else { before + [old @world] }
  }

  // Only a yes, or going back to an earlier moment, can refit the hand so that it can't move.
  // `advance` is private, and its callers answer for what they give it.
  claim every method except [confirm_swap, undo, restart_room, advance] {
    @world.fingers.hand() == (old @world).fingers.hand() or @world.can_move()
  }

pub fn Game.new(take world: World) -> Game { Game { world, past: History.new() } }

// Moves that were undone don't count.
pub fn Game.move_count(self) -> Size { @past.size }

// A move that changed nothing isn't kept, so that every undo does something.
fn Game.advance(edit self, take after: World) {
  @risky_swap = none
  before = replace(edit @world, after)
  if before != @world { @past.push(before) }
}

pub fn Game.step(edit self, direction: Direction) -> Move {
  claim result == (old @world).move(direction)
  claim if (old @world).after_step(direction) returns after { identical(@world, after) }

  var after = copy @world
  move = after.step(direction)
  @advance(after)
  move
}

pub fn Game.wait(edit self) {
  claim if (old @world).after_wait() returns after { identical(@world, after) }

  var after = copy @world
  after.wait()
  @advance(after)
}

// Makes the swap at once if it's safe, and otherwise leaves it in `risky_swap`.
pub fn Game.swap(edit self, swap: Swap) {
  // A swap that goes through by itself leaves the hand a way to go.
  claim identical(@world, old @world) or @world.can_move()

  // An allowed swap is never dropped: it's either made or warned about.
  claim fails == ((old @world).refusal(swap) is not none)
  claim if fails { identical(@world, old @world) and @risky_swap is none }
  claim if succeeds and @risky_swap is none {
    @world.finger_in(swap.first) == (old @world).finger_in(swap.second)
  }

  // The warning comes just when it's true, and a safe swap is made with nothing else changed.
  claim if (old @world).after_swap(swap) returns after {
    if after.can_move() {
      @risky_swap is none and identical(@world, after)
    } else {
      @risky_swap == swap
    }
  }

  // Nothing has happened yet when the warning appears.
  claim if @risky_swap is some(held) { held == swap and identical(@world, old @world) }

  @risky_swap = none
  var after = copy @world
  after.swap(swap)
  if after.can_move() { @advance(after) } else { @risky_swap = swap }
}

pub fn Game.confirm_swap(edit self) {
  // A yes makes the swap that was warned about, once, and does nothing if there's no warning.
  claim if old @risky_swap is some(held) { identical(@world, (old @world).after_swap(held)) }
  claim if old @risky_swap is none { identical(@world, old @world) }
  claim @risky_swap is none

  swap = @risky_swap else return
  var after = copy @world
  after.swap(swap) catch _ { panic("the world hasn't changed since this swap was tried") }
  @advance(after)
}

pub fn Game.cancel_swap(edit self) {
  claim identical(self, Game { ..old self, risky_swap: none })

  @risky_swap = none
}

// Returns false if there's nothing to undo.
pub fn Game.undo(edit self) -> Bool {
  claim result == ((old @past).size > 0)
  claim if result {
    @past.worlds() + [@world] == (old @past).worlds()
  } else {
    identical(@world, old @world)
  }

  @risky_swap = none
  @world = @past.pop() else return false
  true
}

// Goes back to when the hand entered this room. That counts as a move, so it can be undone too.
pub fn Game.restart_room(edit self) {
  // It's the earliest moment in this room, so a restart never costs the player an earlier room.
  claim @world.spot.room == (old @world).spot.room
  spec past = (old @past).worlds()
  claim if past.find_where(world => world.spot.room == @world.spot.room) is some(first) {
    @world == past[first]
  } else {
    @world == old @world
  }

  entered = @past.first_in(@world.spot.room) else @world
  @advance(entered)
}
