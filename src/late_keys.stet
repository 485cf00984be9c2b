// A terminal sends an arrow as Esc, [ and a letter, and other keys have digits after the [. On a
// slow link the rest may come well after the start, and is then read as keys of their own. That [
// mustn't turn the fingers, and nor may a digit choose a room.
import bytes { encode_to, try_decode }
import extra/term_ui as ui
import extra/tui { Event }

const longest_lag = 500ms

// If the latest key may have been the start of another: when it came, and whether it had its [.
type Start = (Duration, Bool)?

// Esc and [ together are read as Alt-[.
fn start_of(event: Event, now: Duration) -> Start {
  match event {
    :key(:escape, _) => (now, false)
    :key(:char('['), :alt) => (now, true)
    else => none
  }
}

fn continues(start: Start, event: Event, now: Duration) -> Bool {
  some((began, has_bracket)) = start else return false
  :key(:char(next), :plain) = event else return false
  now - began <= longest_lag and if has_bracket { next.is_digit() } else { next == '[' }
}

// Takes a key that comes soon enough to be part of the one before it.
pub fn intercept() {
  ui.with_state("keys", "late", none, try_decode<Start>, encode_to<Start>, (edit start) => {
    now = ui.elapsed()
    ui.intercept_keys(event => {
      is_late_part = continues(start, event, now)
      start = start_of(event, now)
      is_late_part
    })
  })
}
