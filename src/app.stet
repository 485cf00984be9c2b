// The state of the interface, and what each of the player's commands does to it.
import ./game { Game }
import ./grid { Direction }
import ./words
import ./world { Rotation, Slot, Swap, World, stands_still }

pub type Dialog = help | quit | rooms

pub type App {
  pub readonly game: Game,
  // The first half of a swap, which waits for the second.
  pub readonly picked: Slot? = none,
  // What came of the last command. If there's nothing to say, the screen tells the room's story.
  pub readonly notice: Text? = none,
  pub readonly dialog: Dialog? = none,
}
  // The player is asked one thing at a time, so a yes to quitting can't be a yes to a swap.
  claim if @dialog is not none { @game.risky_swap is none and @picked is none }

  // A dialog is only ever opened on purpose.
  claim every method except [open] { @dialog is none or @dialog == old @dialog }

  // Time passes only at a step or a wait, and only goes back at an undo, a restart or a choice.
  claim every method except [step, wait, undo, restart_room, choose_room] {
    stands_still((old @game).world, @game.world)
  }

  // A hint, a dialog or a no doesn't move a finger either.
  claim every method except [
    step,
    wait,
    undo,
    restart_room,
    choose_room,
    pick,
    rotate,
    confirm_swap,
  ] { identical(@game.world, (old @game).world) }

  // A warning doesn't outlast the next command, so a yes can't answer an old one.
  claim every method except [pick, rotate] { @game.risky_swap is none }

  // Each command that changes the world or a count adds just one moment for undo, and none is
  // forgotten.
  claim every method except [undo] {
    was = (old @game).now()
    past = (old @game).past.items()
    @game.past.items() == if @game.now() == was { past } else { past + [was] }
  }

pub fn App.new(take world: World) -> App { App { game: Game.new(world) } }

pub fn App.resume(take game: Game) -> App { App { game } }

// Drops the notice, a dialog, and a swap that's half chosen or waiting for a yes.
pub fn App.cancel(edit self) {
  @picked = none
  @notice = none
  @dialog = none
  @game.cancel_swap()
}

pub fn App.step(edit self, direction: Direction) {
  claim if (old @game).world.after_step(direction) returns after { identical(@game.world, after) }

  // The player is told just when a crawl, a climb or a leap has left the hand where it was.
  spec was = (old @game).world
  claim (@notice == words.pushed_back)
    == (was.may_travel(direction) and @game.world.spot == was.spot)

  @cancel()
  if @game.world.is_pushed_back(direction) { @notice = words.pushed_back }
  if @game.step(direction) is :blocked(reason) { @notice = words.blocked(direction, reason) }
}

pub fn App.wait(edit self) {
  claim if (old @game).world.after_wait() returns after { identical(@game.world, after) }

  @cancel()
  @game.wait()
}

// The second slot that's picked is swapped with the first. Picking one twice lets it go.
pub fn App.pick(edit self, slot: Slot) {
  // Two picks ask for a swap. The first changes nothing, and is kept wherever the hand can swap.
  claim if old @picked is some(first) {
    answers(:exchange(first, slot), old @game, @game)
  } else {
    is_untouched(old @game, @game) and if (old @game).world.is_steady() { @picked == slot }
  }

  earlier = @picked
  @cancel()
  if not @game.world.is_steady() {
    @notice = words.refusal(:unsteady)
  } else if earlier is none {
    @picked = slot
  } else if earlier is some(first) and first != slot {
    @notice = try_swap(edit @game, :exchange(first, slot))
  }
}

pub fn App.rotate(edit self, rotation: Rotation) {
  // One key asks for the swap, and whatever comes of it, a half-chosen one is dropped.
  claim answers(:rotate(rotation), old @game, @game) and @picked is none

  @cancel()
  @notice = try_swap(edit @game, :rotate(rotation))
}

// Returns what to tell the player, if the swap is refused.
fn try_swap(edit game: Game, swap: Swap) -> Text? {
  game.swap(swap) catch reason { return words.refusal(reason) }
  none
}

// A swap that's refused changes nothing. Any other is made if it's safe, and otherwise raises the
// warning.
spec fn answers(swap: Swap, before: Game, after: Game) -> Bool {
  (before.world.refusal(swap) is none or is_untouched(before, after))
    and if before.world.after_swap(swap) returns swapped {
      if swapped.can_move() {
        after.risky_swap is none and identical(after.world, swapped)
      } else {
        after.risky_swap == swap and identical(after.world, before.world)
      }
    }
}

// Nothing has moved, and there's no warning.
spec fn is_untouched(before: Game, after: Game) -> Bool {
  identical(after.world, before.world) and after.risky_swap is none
}

pub fn App.confirm_swap(edit self) {
  claim if (old @game).risky_swap is some(held) {
    identical(@game.world, (old @game).world.after_swap(held))
  } else {
    identical(@game.world, (old @game).world)
  }

  @game.confirm_swap()
}

pub fn App.undo(edit self) {
  spec past = (old @game).past.items()
  claim if past == [] {
    identical(@game.world, (old @game).world) and @game.past.items() == []
  } else {
    @game.past.items() + [@game.now()] == past
  }

  @cancel()
  if not @game.undo() { @notice = "There's nothing to undo." }
}

pub fn App.restart_room(edit self) {
  claim @game.world == (old @game).visit.start and @game.visit.moves == 0

  @cancel()
  @game.restart_room()
}

// The list of rooms stays open if this one hasn't been reached.
pub fn App.choose_room(edit self, room: Size) {
  claim if (old @game).records.rooms.get(room) is some(some(record)) {
    @game.world == record.arrival.start and @game.visit == record.arrival and @dialog is none
  } else {
    identical(@game.now(), (old @game).now()) and @dialog == old @dialog
  }

  if @game.choose_room(room) { @cancel() }
}

pub fn App.give_hint(edit self) {
  @cancel()
  @notice = @game.world.room().hint
}

pub fn App.open(edit self, dialog: Dialog) {
  @cancel()
  @dialog = dialog
}
