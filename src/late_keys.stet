// A terminal sends an arrow as Esc, [ and a letter. On a slow link the Esc may come well before the
// rest, which is then read as keys of their own, and that [ mustn't turn the fingers.
import bytes { encode_to, try_decode }
import extra/term_ui as ui

const longest_lag = 500ms

// When the latest key came, if it was Esc.
type EscapeTime = Duration?

// Takes a [ that's the next key after an Esc, and comes soon enough to be part of the same key.
pub fn drop_late_bracket() {
  ui.with_state(
    "keys",
    "late",
    none,
    try_decode<EscapeTime>,
    encode_to<EscapeTime>,
    (edit escaped_at) => {
      now = ui.elapsed()
      ui.intercept_keys(event => {
        is_soon = escaped_at is some(then) and now - then <= longest_lag
        escaped_at = if event is :key(:escape, _) { now } else { none }
        is_soon and event == :key(:char('['), :plain)
      })
    },
  )
}
