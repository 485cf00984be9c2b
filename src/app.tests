import tasks
import ./walkthrough { arriving_in }

// `ui.run` copies the app twice for each key, so a copy mustn't cost more as the game goes on.
// This stops the test if one takes more than a few screens' worth of memory.
fn expect_cheap_to_copy(app: App) {
  moves = tasks.isolated(limits: tasks.Limits { memory: 256 << 10 }, () => {
    var draft = copy app
    draft.cancel()
    draft.game.move_count()
  })

  expect moves == app.game.move_count()
}

test "a key costs no more after a long wait for the sweepers" {
  var app = App.new(arriving_in(2))
  for _ in 0..each(1, 20_000) { app.wait() }
  expect_cheap_to_copy(app)
}
