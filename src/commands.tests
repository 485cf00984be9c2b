// All that a player can tell the game to do, for the tests that play at random.
import ./app { App }
import ./grid { Direction }
import ./world { Slot, Swap }

pub type Command =
  | step(Direction)
  | wait
  | swap(Swap)
  | pick(Slot)  // This is half a swap.
  | confirm
  | undo
  | restart
  | choose(u8)
  | hint
  | cancel

// One of the game's eight rooms, or one that it doesn't have.
pub fn chosen_room(number: u8) -> Size { number % 9 }

pub fn obey(edit app: App, command: Command) {
  match command {
    :step(direction) => app.step(direction)
    :wait => app.wait()
    :swap(:exchange(first, second)) => {
      app.cancel()
      app.pick(first)
      app.pick(second)
    }
    :swap(:rotate(rotation)) => app.rotate(rotation)
    :pick(slot) => app.pick(slot)
    :confirm => app.confirm_swap()
    :undo => app.undo()
    :restart => app.restart_room()
    :choose(number) => app.choose_room(chosen_room(number))
    :hint => app.give_hint()
    :cancel => app.cancel()
  }
}
