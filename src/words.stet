// The sentences that explain the rules to the player.
import ./grid { Direction }
import ./hand { Move, Reason }
import ./world { Refusal, Slot, World }

pub const rules = """
  A finger pulls the hand toward its own side, and a stiff thumb gives a grip.
  To swap, press two of w a s d (the sides), e (the thumb) and f (the floor).
  ] moves every side finger one place clockwise, [ the other way, as one swap.
  Swaps take no time. Belts and sweepers move once after each step or wait.
  """

pub const pushed_back = "The machines pushed you straight back."
pub const pushed_back_name = "pushed straight back"

pub fn blocked(direction: Direction, reason: Reason) -> Text {
  side = direction.name
  match reason {
    :no_finger => "There's no finger in the {side} socket to pull you that way."
    :needs_magnet => "That's steel. Only a magnetic finger in the {side} socket can climb it."
    :needs_spring => "That's a pit. Only a springy finger in the {side} socket can leap it."
    :needs_grip => "That takes a grip: a stiff thumb, and a finger in the {side} socket."
    :no_landing => "There's no clear ground to land on behind that pit."
    :shut_door => "That door is shut. It opens while something rests on the switch with its letter."
    :obstacle => "Something is in the way."
  }
}

pub table refusal(reason: Refusal) -> Str {
  :unsteady      => "You need your fingers to hold on here. Swap them on solid floor."
  :weak_doorstop => "The door would crush that finger. Only a stiff one makes a doorstop."
  :no_change     => "That swap would change nothing."
}

pub table move_name(move: Move) -> Str {
  :crawl                  => "crawl"
  :climb                  => "climb"
  :leap                   => "leap the pit"
  :pull                   => "pull the lever"
  :blocked(:no_finger)    => "no finger"
  :blocked(:needs_magnet) => "needs a magnet"
  :blocked(:needs_spring) => "needs a spring"
  :blocked(:needs_grip)   => "needs a grip"
  :blocked(:no_landing)   => "nowhere to land"
  :blocked(:shut_door)    => "the door is shut"
  :blocked(:obstacle)     => "blocked"
}

pub fn half_swap(world: World, slot: Slot) -> Text {
  place = if slot is :socket(socket) { "the {socket.name} socket" } else { "the floor" }
  held = if world.finger_in(slot) is some(kind) { "{kind.name} finger" } else { "empty" }
  "Swap {place} ({held}) with what? Press w, a, s, d or e for a socket, f for the floor, or Esc."
}

// Whatever the player most needs to know about where the hand is.
pub fn situation(world: World) -> Text {
  if world.tile(world.spot) == :exit {
    "This takes {world.fingers_needed()} fingers, and you have {world.fingers.fitted_count()}. "
      + "Go back for the rest, or press z to undo."
  } else if world.next_ride() is not none {
    "You're on a belt. Press Space to ride it."
  } else if not world.is_steady() and not world.can_move() {
    "No finger can move you from here. Space waits for the machines, "
      + "z undoes a move, and r restarts the room."
  } else if world.is_steady() and world.finger_in(:floor) is some(kind) {
    "A {kind.name} finger lies here. To fit it, press f and then a socket's key."
  } else {
    world.room().story
  }
}
