// Small factories for the tests.
import ./grid { Spot }
import ./hand { Hand }
import ./room { Room }
import ./world { World }

pub const whole_hand = Hand {
  north: :stiff,
  west: :springy,
  east: :magnetic,
  south: :stiff,
  thumb: :stiff,
}

pub fn one_room(take plan: List<Text>, hand: Hand) -> World { World.new([Room { plan }], hand) }

pub fn at(x: Int, y: Int) -> Spot { Spot { room: 0, x, y } }
