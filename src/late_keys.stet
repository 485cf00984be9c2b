// A terminal sends an arrow as Esc, [ and a letter, and other keys have digits after the [. On a
// slow link the rest may come well after the start, and is then read as keys of their own. That [
// mustn't turn the fingers, and nor may a digit choose a room.
import bytes
import extra/term_ui as ui
import extra/tui { Event }

const longest_lag = 500ms

// A key that may have been the start of a longer one. Its time is as `ui.elapsed` gives it.
data Start { came_at: Duration, has_bracket: Bool }

// Takes a key that comes soon enough to be part of the one before it.
pub fn intercept() {
  ui.with_state("keys", "late", none, read_start, write_start, (edit latest) => {
    now = ui.elapsed()
    ui.intercept_keys(event => {
      is_late_part = latest is some(start) and start.is_continued_by(event, now)
      latest = start_of(event, now)
      is_late_part
    })
  })
}

// Esc and [ together are read as Alt-[.
fn start_of(event: Event, now: Duration) -> Start? {
  match event {
    :key(:escape, _) => Start { came_at: now, has_bracket: false }
    :key(:char('['), :alt) => Start { came_at: now, has_bracket: true }
    else => none
  }
}

fn Start.is_continued_by(self, event: Event, now: Duration) -> Bool {
  :key(:char(next), :plain) = event else return false
  now - @came_at <= longest_lag and if @has_bracket { next.is_digit() } else { next == '[' }
}

// The view keeps its state as bytes. With `Start is Bytes`, Stet would count it among the saved
// types in saved/, though it's never in a file. So it's stored as a plain Duration and a Bool.
type StoredStart = (Duration, Bool)?

fn write_start(latest: Start?, edit stored: List<u8>) {
  bytes.encode_to<StoredStart>(latest.map(start => (start.came_at, start.has_bracket)), edit stored)
}

fn read_start(stored: [u8]) -> Start?? {
  pair = try bytes.try_decode<StoredStart>(stored)
  some(pair.map(((came_at, has_bracket)) => Start { came_at, has_bracket }))
}
