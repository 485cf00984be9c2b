// The worlds that a game has been through. `ui.run` copies the whole game for each key, so this is
// a chain of shared links, which costs the same to copy however long it is.
import ./world { World }

pub type History { latest: Frozen<Link>?, pub readonly size: Size }
  claim @size == @worlds().size

type Link { world: World, earlier: History }

// Oldest first.
pub spec fn History.worlds(self) -> [World] {
  link = @latest else return []
  link.earlier.worlds() + [link.world]
}

pub fn History.new() -> History {
  claim result.worlds() == []

  History { latest: none, size: 0 }
}

pub fn History.push(edit self, take world: World) {
  claim @worlds() == (old self).worlds() + [world]

  self = History { latest: Frozen.of(Link { world, earlier: self }), size: @size + 1 }
}

pub fn History.pop(edit self) -> World? {
  claim if result is some(world) {
    @worlds() + [world] == (old self).worlds()
  } else {
    @worlds() == [] and (old self).worlds() == []
  }

  link = try @latest
  self = copy link.earlier
  link.world
}

// The oldest world in which the hand was in this room.
pub fn History.first_in(self, room: Size) -> World? {
  claim result == @worlds().first_where(world => world.spot.room == room)

  var rest = copy self, found: World? = none
  while rest.pop() is some(world) {
    invariant rest.size <= @size and rest.worlds() == @worlds()[..rest.size]
    invariant found == @worlds()[rest.size..].first_where(later => later.spot.room == room)

    if world.spot.room == room { found = world }
  }

  found
}
