import codec

const sample: List<Action> = [
  :step(:east),
  :wait,
  :swap(:exchange(:socket(:east), :floor)),
  :undo,
  :restart,
  :choose(1),
]

// The bytes of a finished save with this log.
pub fn whole(log: [u8]) -> List<u8> { head(log, is_growing: false) + log }

// The bytes of a save that a release really wrote, from the hex of all that follows its title.
pub fn recorded(hex: Str) -> List<u8> {
  concat(["Hand Returning to Work, save 1\n", codec.from_hex(hex) else panic("it's hex")])
}

test "a save gives back its actions, and its log begins with each earlier log" (
  earlier: List<Action>,
  later: List<Action>,
) {
  log = encode(earlier + later)
  expect decode(log_in(whole(log))) == earlier + later
  expect log.starts_with(encode(earlier))
}

test "a save with any byte changed is refused" {
  saved = whole(encode(sample))
  for at in 0..saved.size {
    for change in 1..=255 {
      var changed = copy saved
      changed[at] ^= u8(change)
      expect log_in(changed) fails _
    }
  }
}

test "a save that's cut short or added to is refused" (extra: List<u8>) {
  saved = whole(encode(sample))
  for size in 0..saved.size { expect log_in(saved[..size]) fails _ }
  expect log_in(saved + extra + [0]) fails :damaged
}

test "a growing save gives the log that it had, whatever follows" (log: List<u8>, rest: List<u8>) {
  expect log_in(head(log, is_growing: true) + log + rest) == log
}

expect log_in("hello") fails :not_a_save
expect decode("hello") fails :damaged

test "a save that was written by the first release with saves still opens" {
  saved = recorded(
    "00000000000000240074c7bd9a"
      + "c14bddc06f72c08ec5c1a3e382257fc090c0fab4c17ee6c06f72c07f0fc070efc1bfda01"
  )
  expect decode(log_in(saved)) == sample

  // It can only be saved again if its actions are still written as they were.
  expect whole(encode(sample)) == saved
}
