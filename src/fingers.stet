// Where every finger is. Each has one `place`, so it can't be in two at once, and the only change
// that other modules can make is to exchange what two places hold.
import ./grid { Spot }
import ./hand { Hand, Kind, Socket }

pub type Place = socket(Socket) | ground(Spot)
pub data Finger { kind: Kind, place: Place }

pub type Fingers { pub readonly list: List<Finger> }
  // No two fingers share a socket or a square.
  claim are_apart(@list)

  // No finger is ever lost, added or changed into another kind.
  claim every method { are_same_fingers((old self).list, @list) }

pub data SharedPlace {}

fn are_apart(list: [Finger]) -> Bool {
  every i in 0..list.size {
    every j in 0..list.size { i == j or list[i].place != list[j].place }
  }
}

pub spec fn are_same_fingers(before: [Finger], after: [Finger]) -> Bool {
  after.size == before.size and every i in 0..before.size { after[i].kind == before[i].kind }
}

pub fn Fingers.new(take list: List<Finger>) -> Fingers {
  if not are_apart(list) { fail SharedPlace {} }
  Fingers { list }
}

pub fn Fingers.at(self, place: Place) -> Kind? {
  claim (result is none) == every finger in @list { finger.place != place }
  claim every finger in @list {
    if finger.place == place { result == finger.kind }
  }

  @list.first_where(finger => finger.place == place)?.kind
}

pub fn Fingers.hand(self) -> Hand {
  Hand {
    north: @at(:socket(:north)),
    west: @at(:socket(:west)),
    east: @at(:socket(:east)),
    south: @at(:socket(:south)),
    thumb: @at(:socket(:thumb)),
  }
}

pub fn Fingers.fitted_count(self) -> Size {
  Socket.all.count(socket => @at(:socket(socket)) is not none)
}

// Either place may be empty, so this also picks up, puts down and slides a finger.
pub fn Fingers.exchange(edit self, first: Place, second: Place) {
  claim every i in 0..@list.size {
    was = (old @list)[i].place
    @list[i].place == if was == first { second } else if was == second { first } else { was }
  }

  claim every place: Place {
    source = if place == first { second } else if place == second { first } else { place }
    @at(place) == (old self).at(source)
  }

  for edit finger in @list {
    if finger.place == first {
      finger.place = second
    } else if finger.place == second {
      finger.place = first
    }
  }
}
