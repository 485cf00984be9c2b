// A game in progress. It stands between the player and the world, and holds back a swap that would
// strand the hand until the player has agreed to it.
import ./grid { Direction }
import ./hand { Move }
import ./world { Swap, World }

pub type Game {
  pub readonly world: World,
  // The swap that the player is being warned about.
  pub readonly risky_swap: Swap? = none,
}

pub fn Game.new(take world: World) -> Game { Game { world } }

pub fn Game.step(edit self, direction: Direction) -> Move {
  @risky_swap = none
  @world.step(direction)
}

pub fn Game.wait(edit self) {
  @risky_swap = none
  @world.wait()
}

// Makes the swap at once if it's safe, and otherwise leaves it in `risky_swap`.
pub fn Game.swap(edit self, swap: Swap) {
  // A swap that goes through by itself leaves the hand a way to go.
  claim identical(@world, old @world) or @world.can_move()

  // Nothing has happened yet when the warning appears.
  claim if @risky_swap is some(held) { held == swap and identical(@world, old @world) }

  @risky_swap = none
  var after = copy @world
  after.swap(swap)
  if after.can_move() { @world = after } else { @risky_swap = swap }
}

pub fn Game.confirm_swap(edit self) {
  claim if old @risky_swap is none { identical(@world, old @world) }

  swap = @risky_swap.take() else return
  @world.swap(swap) catch _ { panic("the world hasn't changed since this swap was tried") }
}

pub fn Game.cancel_swap(edit self) { @risky_swap = none }
