// Keys whose bytes come apart on a slow link, typed into the whole program.
import server/scenarios { HostProcess, wait }
import /test/tty
import ./disk { actions_in, bytes_of }
import ./player { on_machine, press, screen, shows, start }
import ./walkthrough { keys_for }

// Sends the pieces with this gap between them, and waits until the last has been read as a key.
fn type_slowly(player: HostProcess, pieces: [Str], gap: Duration) {
  for index, piece in pieces {
    if index > 0 { wait(gap) }
    player.type_text(keys_for(piece))
  }

  wait(2s)
}

test "an arrow whose Esc comes early doesn't turn the fingers" with scenarios {
  on_machine(() => {
    player = start()
    type_slowly(player, [">> \x1b", "[C"], each(80ms, 300ms))
    expect shows(player, 0, ">>") and screen(player).contains("Moves: 2")
  })
}

test "a [ turns the fingers a second after an Esc, or after another key" with scenarios {
  on_machine(() => {
    player = start()
    if each(true, false) {
      type_slowly(player, [">> \x1b", "["], 1s)
    } else {
      type_slowly(player, [">", "\x1b", ">", "["], 100ms)
    }

    expect shows(player, 0, ">> dw") and screen(player).contains("Moves: 3")
  })
}

test "after an Esc, only the first [ is dropped, and only within half a second" with scenarios {
  (keys, gap, outcome, count) = each<(List<Str>, Duration, Str, Str)>(
    (["["], 450ms, ">>", "Moves: 2"),
    (["["], 700ms, ">> dw", "Moves: 3"),
    (["[", "["], 100ms, ">> dw", "Moves: 3"),
    (["]"], 100ms, ">> ds", "Moves: 3"),
  )
  on_machine(() => {
    player = start()
    type_slowly(player, [">> \x1b"] + keys, gap)
    expect shows(player, 0, outcome) and screen(player).contains(count)
  })
}

test "a key that comes apart after its [ doesn't choose a room" with scenarios {
  on_machine(() => {
    player = start()
    type_slowly(player, [">> m \x1b[", "1;5C"], 80ms)
    expect screen(player).contains("not reached")
    press(player, "m", "Moves: 2")
  })
}

// Keys that a terminal sends as several bytes.
table LongKey | bytes: Str {
  up          | tty.up
  right       | tty.right
  keypad_left | "\x1bOD"
  ctrl_right  | "\x1b[1;5C"
  delete      | "\x1b[3~"
  f5          | "\x1b[15~"
}

// What may be under way when the key is pressed.
table Situation | keys: Str {
  in_play       | ""
  half_swap     | "d"
  warning       | "df"
  help          | "?"
  room_list     | "m"
  question      | "q"
}

type Lag = Int where 0 <= it <= 499

test "a key whose bytes come within half a second makes its own move or none" (
  situation: Situation,
  key: LongKey,
  split: u8,
  lag: Lag,
) with scenarios {
  on_machine(() => {
    (prompt, lagging) = (start("--save prompt"), start("--save lagging"))
    type_slowly(prompt, [">> {situation.keys}", key.bytes], 1s)
    type_slowly(lagging, [">> {situation.keys}"], 1s)
    at = 1 + Int(split) % (key.bytes.size - 1)
    type_slowly(lagging, [key.bytes[..at], key.bytes[at..]], Duration.from_ms(lag))
    expect actions_in("lagging") == 2 or bytes_of("lagging") == bytes_of("prompt")
  })
}
