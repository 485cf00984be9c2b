// Small factories for the tests.
import random
import ./grid { Direction, Spot }
import ./hand { Hand, Kind }
import ./room { Room }
import ./world { World }

pub const whole_hand = Hand {
  north: :stiff,
  west: :springy,
  east: :magnetic,
  south: :stiff,
  thumb: :stiff,
}

// Every way to fill the five sockets, or to leave them empty.
pub fn all_hands() -> List<Hand> {
  choices: List<Kind?> = [none, :magnetic, :springy, :stiff]
  List.filled_by(1024, n => Hand {
    north: choices[n % 4],
    west: choices[n / 4 % 4],
    east: choices[n / 16 % 4],
    south: choices[n / 64 % 4],
    thumb: choices[n / 256],
  })
}

pub fn one_room(take plan: List<Text>, hand: Hand) -> World { World.new([Room { plan }], hand) }

pub fn at(x: Int, y: Int) -> Spot { Spot { room: 0, x, y } }

// Every kind of square, with plenty of floor for the sweepers and plenty of belts.
const crowded_symbols = "........::::^^<<>>vv()mstOOMHLaAbBX#"

fn crowded_room(edit rng: random.Rng) -> Room {
  (columns, rows) = (5, 4)
  entrance = (rng.below(columns), rng.below(rows))
  var room = Room { plan: [] }
  for y in 0..rows {
    var row = ""
    for x in 0..columns {
      symbol = if (x, y) == entrance {
        '@'
      } else {
        crowded_symbols[rng.below(crowded_symbols.size)]
      }

      row.push(symbol)
      if rng.below(3) > 0 { continue }
      if ".:".has(symbol) { room.sweepers.push((Direction.all[rng.below(4)], x, y)) }
      if "^<>v()".has(symbol) { room.riders.push((Kind.all[rng.below(3)], x, y)) }
    }

    room.plan.push(row)
  }

  room
}

// Two small rooms that are drawn at random, where belts, sweepers and fingers get in each other's
// way far more often than in the game's own.
pub fn crowded_factory(edit rng: random.Rng) -> World {
  rooms = [crowded_room(edit rng), crowded_room(edit rng)]
  World.new(rooms, Hand {
    north: Kind.all[rng.below(3)],
    west: Kind.all[rng.below(3)],
    east: Kind.all[rng.below(3)],
    south: Kind.all[rng.below(3)],
    thumb: Kind.all[rng.below(3)],
  })
}
