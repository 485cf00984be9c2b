import tasks
import ./commands { Command, obey }
import ./walkthrough { arriving_in }

// `ui.run` copies the app twice for each key, so a copy mustn't cost more as the game goes on.
// This stops the test if one takes more than a few screens' worth of memory.
fn expect_cheap_to_copy(app: App) {
  moves = tasks.isolated(limits: tasks.Limits { memory: 64 << 10 }, () => {
    var draft = copy app
    draft.cancel()
    draft.game.move_count()
  })

  expect moves == app.game.move_count()
}

test "a key costs no more after a long wait for the sweepers" {
  var app = App.new(arriving_in(2))
  for _ in 0..each(1, 20_000) { app.wait() }
  expect_cheap_to_copy(app)
}

test "a very long game can be restarted, undone and dropped" {
  start = arriving_in(2)
  var app = App.new(start)
  for _ in 0..100_001 { app.wait() }
  waited = app.game.world
  app.restart_room()
  expect app.game.world == start and start != waited

  app.undo()
  expect app.game.world == waited and app.game.move_count() == 100_001
}

test "no commands make the app costly to copy, however often they're given" (
  commands: [Command; 4],
) {
  var app = App.new(arriving_in(2))
  for _ in 0..1000 {
    for command in commands { obey(edit app, command) }
  }

  expect_cheap_to_copy(app)
}
