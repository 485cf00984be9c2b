// Small factories for the tests.
import ./grid { Spot }
import ./hand { Hand, Kind }
import ./room { Room }
import ./world { World }

pub const whole_hand = Hand {
  north: :stiff,
  west: :springy,
  east: :magnetic,
  south: :stiff,
  thumb: :stiff,
}

// Every way to fill the five sockets, or to leave them empty.
pub fn all_hands() -> List<Hand> {
  choices: List<Kind?> = [none, :magnetic, :springy, :stiff]
  List.filled_by(1024, n => Hand {
    north: choices[n % 4],
    west: choices[n / 4 % 4],
    east: choices[n / 16 % 4],
    south: choices[n / 64 % 4],
    thumb: choices[n / 256],
  })
}

pub fn one_room(take plan: List<Text>, hand: Hand) -> World { World.new([Room { plan }], hand) }

pub fn at(x: Int, y: Int) -> Spot { Spot { room: 0, x, y } }
