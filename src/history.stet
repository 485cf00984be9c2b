// What a game has been through. `ui.run` copies the whole game for each key, so this is a chain of
// shared links, which costs the same to copy however long it is.

pub type History<T: Owned + Copy> { latest: Frozen<Link<T>>?, pub readonly size: Size }
  claim @size == @items().size

type Link<T: Owned + Copy> { item: T, earlier: History<T> }

// Oldest first.
pub spec fn History.items(self) -> [T] {
  link = @latest else return []
  link.earlier.items() + [link.item]
}

pub fn History.new() -> History<T> {
  claim result.items() == []

  History { latest: none, size: 0 }
}

pub fn History.push(edit self, take item: T) {
  claim identical(@items(), (old self).items() + [item])

  self = History { latest: Frozen.of(Link { item, earlier: self }), size: @size + 1 }
}

pub fn History.pop(edit self) -> T? {
  claim if result is some(item) {
    identical(@items() + [item], (old self).items())
  } else {
    @items().size == 0 and (old self).items().size == 0
  }

  link = try @latest
  self = copy link.earlier
  link.item
}

// Oldest first.
pub fn History.list(self) -> List<T> {
  claim identical(result[..], @items())

  var rest = copy self, newest_first = List<T>()
  while rest.pop() is some(item) {
    invariant identical(rest.items() + newest_first.reversed(), @items())

    newest_first.push(item)
  }

  newest_first.reversed()
}
