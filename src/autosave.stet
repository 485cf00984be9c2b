// Saves the game in a task of its own, so that no key waits for the disk. `save_beside` has all of
// how that starts and ends.
import tasks
import ./game { Action }
import ./history { History }
import ./save_file { SaveFile }

// The rest between two tries, or two looks at the file. It leaves a slow disk most of the second
// that a kill may lose.
const pause = 200ms

// How far the file may lag behind the game before that's "Not saved". The rest of the second is
// left for the screen, which asks at each glance while the file lags.
const patience = 850ms
pub const glance = 50ms

// How long a signal such as SIGTERM, or a closed terminal, waits for the last save.
pub const time_after_signal = 30s

// Woken whenever the journal, the status or the stage of the `Progress` changes.
pub const changed = tasks.Notify.new()

// A sitting goes through these in order, and never back.
type Stage = playing | last_save | done

// Runs `play`, and saves each journal that it offers. Then it saves once more, and runs
// `during_last_save` meanwhile. There are three tasks, which end each other by moving the stage on:
// - The disk's task saves until `last_save`, makes that save, and then moves on to `done`.
// - The screen's task plays until the player quits or a signal cancels it, and then moves on to
//   `last_save`. It's canceled again at `done`.
// - The third task waits for `done`, and moves on to it by itself if a signal has waited too long.
pub fn save_beside<R: Owned>(
  edit file: SaveFile,
  play: concurrent fn() -> R,
  during_last_save: concurrent fn(),
) -> R {
  (_, outcome, _) = tasks.all(
    () => {
      save_during_play(edit file)
      until_done(() => save_after_play(edit file))
      Autosave.advance_to(:done)
    },
    () => {
      outcome = play()
      Autosave.advance_to(:last_save)
      until_done(during_last_save)
      outcome
    },
    give_up_after_signal,
  )

  outcome
}

// This also saves again if the file is removed or changed. A signal cancels it, even in mid-save.
fn save_during_play(edit file: SaveFile) {
  while not Autosave.has_reached(:last_save) and not tasks.is_canceled() {
    if Autosave.is_due() or not file.is_intact() {
      save_latest(edit file) catch _ {
        if not tasks.is_canceled() { Autosave.report_failure() }
      }

      _ = wait_for(:last_save, pause)
    } else {
      Autosave.report_intact(Clock.monotonic())
      _ = changed.wait_until(pause, () => Autosave.is_due() or Autosave.has_reached(:last_save))
    }
  }
}

// After a signal, this may be called before the screen has offered its last journal. It saves even
// if nothing is due, since the file may have been removed.
fn save_after_play(edit file: SaveFile) {
  _ = wait_for(:last_save)
  save_latest(edit file) catch e { Log.line("hand: your latest moves aren't saved: {e}") }
}

fn save_latest(edit file: SaveFile) {
  // The screen only says that saving works again once a save has succeeded.
  claim before Autosave.report_saved(_, _) { SaveFile.save returned _ }

  (began, actions) = (Clock.monotonic(), Autosave.begin_save())
  file.save(actions)
  Autosave.report_saved(actions.size, began)
}

// Only a signal cuts the first wait short, so quitting has no time limit.
fn give_up_after_signal() {
  if wait_for(:done) { return }
  _ = tasks.uncanceled(forever, () => wait_for(:done, time_after_signal))
  Autosave.advance_to(:done)
}

// Runs `f` even after a signal, and cancels it once the stage is `done`.
fn until_done(f: fn()) {
  tasks.uncanceled(forever, () => tasks.cancel_when(f, () => { _ = wait_for(:done) }))
}

// Returns false if the time runs out first, or a signal cancels the wait.
fn wait_for(stage: Stage, timeout: Duration = forever) -> Bool {
  changed.wait_until(timeout, () => Autosave.has_reached(stage))
}

// What the tasks tell each other.
pub shared port Autosave = Progress {
  // The screen offers the game, and asks how far behind the file is.
  offer,
  is_due,
  is_saved,

  // The disk's task says what has become of the file.
  begin_save,
  report_saved,
  report_intact,
  report_failure,

  // The tasks of `save_beside` end each other.
  advance_to,
  has_reached,
}

// A journal only grows, so `holding` just says how many actions the file has.
type Status = holding(Size) | saving | failing

pub type Progress {
  journal: History<Action>,
  status: Status,
  // When it was last seen, the file had every action from before this time.
  saved_until: MonotonicTime,
  stage: Stage = :playing,
}

pub fn Progress.new(take journal: History<Action>, is_saved: Bool) -> Progress {
  status: Status = if is_saved { :holding(journal.size) } else { :failing }
  Progress { journal, status, saved_until: Clock.monotonic() }
}

fn Progress.offer(edit self, journal: History<Action>) {
  if journal.size == @journal.size { return }
  @journal = journal
  changed.wake_all()
}

// Whether the file may lack some of the game.
fn Progress.is_due(self) -> Bool { @status != :holding(@journal.size) }

// This is false just when the screen has to say "Not saved".
fn Progress.is_saved(self, now: MonotonicTime) -> Bool {
  not @is_due() or (@status != :failing and now - @saved_until < patience)
}

// Returns the actions to save.
fn Progress.begin_save(edit self) -> List<Action> {
  if @status != :failing { @status = :saving }
  changed.wake_all()
  @journal.list()
}

// The save that began at this time has succeeded, and had this many actions.
fn Progress.report_saved(edit self, size: Size, began: MonotonicTime) {
  (@status, @saved_until) = (:holding(size), began)
  changed.wake_all()
}

// The file has been found just as it was saved.
fn Progress.report_intact(edit self, now: MonotonicTime) {
  if not @is_due() { @saved_until = now }
}

fn Progress.report_failure(edit self) {
  @status = :failing
  changed.wake_all()
}

fn Progress.advance_to(edit self, stage: Stage) {
  if not @has_reached(stage) { @stage = stage }
  changed.wake_all()
}

fn Progress.has_reached(self, stage: Stage) -> Bool { Int(@stage) >= Int(stage) }
