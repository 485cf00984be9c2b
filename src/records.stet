// What the player has achieved in each room. Undo doesn't reach it.
import ./visit { Visit }

// `arrival` is the visit as it began, when a step or a wait last brought the hand into the room.
pub data Record { arrival: Visit, best: Size? = none }

// A room that the hand has never entered has no record.
pub type Records { pub readonly rooms: List<Record?> }
  // A reached room stays reached, and a best never goes up or away.
  claim every method { keeps_achievements(old self, self) }

pub spec fn keeps_achievements(before: Records, after: Records) -> Bool {
  after.rooms.size == before.rooms.size and every room in 0..before.rooms.size {
    if before.rooms[room] is some(was) {
      after.rooms[room] is some(now)
        and if was.best is some(best) { now.best is some(latest) and latest <= best }
    }
  }
}

pub fn Records.new(take first: Visit) -> Records {
  var records = Records { rooms: List<Record?>.filled(first.start.rooms.size, none) }
  records.enter(first)
  records
}

pub fn Records.best(self, room: Size) -> Size? { @rooms[room]?.best }

pub fn Records.sum_of_bests(self) -> Int { @rooms.filter_map(record => record?.best).sum() }

pub fn Records.enter(edit self, take arrival: Visit) {
  room = arrival.start.spot.room
  @rooms[room] = Record { arrival, best: @best(room) }
}

pub fn Records.finish(edit self, room: Size, moves: Size) {
  edit record = @rooms[room] else panic("a room is entered before it's finished")
  record.best = min(record.best else moves, moves)
}
