// The hand's stay in one room, since it came in or the room was last restarted or chosen.
import ./world { World }

pub data Visit {
  // The factory as the visit began. Every moment of the visit shares it.
  start: Frozen<World>,
  // What the ending's count stood at then.
  earlier_moves: Size,
  moves: Size = 0,
}

pub fn Visit.new(take start: World, earlier_moves: Size) -> Visit {
  Visit { start: Frozen.of(start), earlier_moves }
}

// The ending's count.
pub fn Visit.total_moves(self) -> Size { @earlier_moves + @moves }
