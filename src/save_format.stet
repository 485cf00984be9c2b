// The bytes of a save: a head, and then a log of the journal's actions.
//
// The head gives the log's size and a checksum. A journal only grows, so a later log begins with
// the earlier one, and a save is brought up to date in place. While that's under way the head is
// marked as growing, and whatever follows the log is ignored.
import bytes { Bytes }
import crc
import ./game { Action }
import ./grid { Direction }
import ./world { Rotation, Slot }

// A save is replayed, so change this number if an old journal would now play differently, as it may
// if a room or a rule changes. A new kind of action needs no new number.
pub const title = "Hand Returning to Work, save 1\n"
pub const head_size = title.size + 8 + 1 + 4

// Why a file is left alone.
pub table Fault | message: LogLine {
  not_a_save    | "it isn't a save of this game"
  damaged       | "the save is damaged"
  in_use        | "another copy of the game is using it"
  another_game  | "it now holds another game"
}

// An action as a save holds it. The first saves were written when the only swap was an exchange, so
// that's `swap` here, and a rotation has a case of its own. The bytes come from these names, and
// have to stay as they are, since an old save is only carried on if the new log begins with it.
type SavedAction =
  | step(Direction)
  | wait
  | swap(SlotPair)
  | rotate(Rotation)
  | undo
  | restart
  | choose(Size)

data SlotPair { first: Slot, second: Slot }

SavedAction is Bytes { is_saved = true }

fn as_saved(action: Action) -> SavedAction {
  claim as_played(result) == action

  match action {
    :step(direction) => :step(direction)
    :wait => :wait
    :swap(:exchange(first, second)) => :swap(SlotPair { first, second })
    :swap(:rotate(rotation)) => :rotate(rotation)
    :undo => :undo
    :restart => :restart
    :choose(room) => :choose(room)
  }
}

fn as_played(saved: SavedAction) -> Action {
  match saved {
    :step(direction) => :step(direction)
    :wait => :wait
    :swap(pair) => :swap(:exchange(pair.first, pair.second))
    :rotate(rotation) => :swap(:rotate(rotation))
    :undo => :undo
    :restart => :restart
    :choose(room) => :choose(room)
  }
}

pub fn encode(actions: [Action]) -> List<u8> {
  var log = List<u8>()
  for action in actions { bytes.encode_to(as_saved(action), edit log) }
  log
}

pub fn decode(log: [u8]) -> List<Action> {
  var actions = List<Action>(), at = 0
  while at < log.size {
    saved = bytes.try_decode_at<SavedAction>(log, edit at) else fail Fault.damaged
    actions.push(as_played(saved))
  }

  actions
}

pub fn head(log: [u8], is_growing: Bool) -> List<u8> {
  var head = copy title.bytes
  head.put_be64(u64(log.size))
  head.push(if is_growing { 1 } else { 0 })
  head.put_be32(crc.crc32(crc.crc32(0, head), log))
  head
}

// The log that a file holds.
pub fn log_in(contents: [u8]) -> List<u8> {
  if not contents.starts_with(title) { fail Fault.not_a_save }
  size = contents.be64(title.size) else fail Fault.damaged
  if contents.size < head_size or size > u64(contents.size - head_size) { fail Fault.damaged }

  (found, log) = (contents[..head_size], contents[head_size..][..Int(size)])
  is_whole = contents.size == head_size + log.size and found == head(log, is_growing: false)
  if not is_whole and found != head(log, is_growing: true) { fail Fault.damaged }
  copy log
}

// A whole save reads back, and so does a growing one, however much has been written after its log.
pub proof fn reads_back(contents: [u8], log: [u8], rest: [u8]) {
  claim if contents == head(log, is_growing: false) + log { log_in(contents) == log }
  claim if contents == head(log, is_growing: true) + log + rest { log_in(contents) == log }
}
