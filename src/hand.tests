test "a finger pulls only toward its own side" {
  kind = each(Kind.all)
  (hand, side) = each(
    (Hand { north: kind }, Direction.north),
    (Hand { west: kind }, Direction.west),
    (Hand { east: kind }, Direction.east),
    (Hand { south: kind }, Direction.south),
  )
  expect Direction.all.filter(direction => hand.move(direction, :clear, :clear).travels()) == [side]
}

test "a thumb alone can do nothing" {
  hand = Hand { thumb: each(Kind.all) }
  expect hand.move(each(Direction.all), each(Terrain.all), :clear) == :blocked(:no_finger)
}

test "steel needs a magnet on the side that faces it" {
  hand = Hand { east: :magnetic, west: each(Kind.springy, Kind.stiff), thumb: :magnetic }
  expect hand.move(:east, :steel, :obstacle) == :climb
  expect hand.move(:west, :steel, :clear) == :blocked(:needs_magnet)
}

test "a spring leaps one pit, if there's clear ground behind it" {
  hand = Hand { north: :springy, south: :stiff }
  expect hand.move(:north, :pit, :clear) == :leap
  expect hand.move(:north, :pit, each(Terrain.pit, Terrain.steel)) == :blocked(:no_landing)
  expect hand.move(:south, :pit, :clear) == :blocked(:needs_spring)
}

test "ladders and levers need a stiff thumb" {
  firm = Hand { east: each(Kind.all), thumb: :stiff }
  expect firm.move(:east, :ladder, :clear) == :climb
  expect firm.move(:east, :lever, :clear) == :pull

  weak = Hand { east: :stiff, thumb: each(Kind.magnetic, Kind.springy) }
  expect weak.move(:east, each(Terrain.ladder, Terrain.lever), :clear) == :blocked(:needs_grip)
}

test "nothing gets past an obstacle" (hand: Hand, direction: Direction, beyond: Terrain) {
  expect hand.move(direction, :obstacle, beyond) is :blocked(_)
}
