// Saves the game in a task of its own, so that no key waits for the disk.
import tasks
import ./game { Action }
import ./history { History }
import ./save_file { SaveFile }

// The rest between two tries, or two looks at the file. It leaves a slow disk most of the second
// that a kill may lose.
const pause = 200ms

// How far the file may lag behind the game before that's "Not saved". The rest of the second is
// left for the screen, which asks at each glance while the file lags.
const patience = 850ms
pub const glance = 50ms

// How long a signal such as SIGTERM, or a closed terminal, waits for the last save.
pub const time_after_signal = 30s

// What the screen's task and the saving task tell each other.
pub shared port Autosave = Progress {
  offer,
  stop,
  is_saved,
  is_due,
  is_over,
  begin_save,
  report,
  report_look,
  report_failure,
  end,
  has_ended,
}

// A journal only grows, so `holding` just says how many actions the file has.
type Status = holding(Size) | saving | failing
type Stage = playing | stopped | ended

pub type Progress {
  journal: History<Action>,
  status: Status,
  // When it was last seen, the file had every action from before this time.
  saved_until: MonotonicTime,
  // Play stops first, and saving ends after one more try.
  stage: Stage = :playing,
  // Woken whenever the journal, the status or the stage changes.
  changed: tasks.Notify,
}

pub fn Progress.new(
  take journal: History<Action>,
  is_saved: Bool,
  changed: tasks.Notify,
) -> Progress {
  status: Status = if is_saved { :holding(journal.size) } else { :failing }
  Progress { journal, status, saved_until: Clock.monotonic(), changed }
}

fn Progress.offer(edit self, journal: History<Action>) {
  if journal.size == @journal.size { return }
  @journal = journal
  @changed.wake_all()
}

fn Progress.stop(edit self) {
  if @stage == :playing { @stage = :stopped }
  @changed.wake_all()
}

fn Progress.end(edit self) {
  @stage = :ended
  @changed.wake_all()
}

fn Progress.is_saved(self, now: MonotonicTime) -> Bool {
  not @is_due() or (@status != :failing and now - @saved_until < patience)
}

fn Progress.is_due(self) -> Bool { @status != :holding(@journal.size) }

fn Progress.is_over(self) -> Bool { @stage != :playing }

fn Progress.has_ended(self) -> Bool { @stage == :ended }

// Returns the actions to save.
fn Progress.begin_save(edit self) -> List<Action> {
  if @status != :failing { @status = :saving }
  @changed.wake_all()
  @journal.list()
}

fn Progress.report(edit self, size: Size, began: MonotonicTime) {
  (@status, @saved_until) = (:holding(size), began)
  @changed.wake_all()
}

// The file has been found just as it was saved.
fn Progress.report_look(edit self, now: MonotonicTime) {
  if not @is_due() { @saved_until = now }
}

fn Progress.report_failure(edit self) {
  @status = :failing
  @changed.wake_all()
}

// Saves each journal that's offered, and saves again if the file is removed or changed meanwhile,
// until it's stopped or a signal cancels it.
pub fn run(edit file: SaveFile, changed: tasks.Notify) {
  while not Autosave.is_over() and not tasks.is_canceled() {
    if Autosave.is_due() or not file.is_intact() {
      save_latest(edit file) catch _ {
        if not tasks.is_canceled() { Autosave.report_failure() }
      }

      _ = changed.wait_until(pause, () => Autosave.is_over())
    } else {
      Autosave.report_look(Clock.monotonic())
      _ = changed.wait_until(pause, () => Autosave.is_due() or Autosave.is_over())
    }
  }
}

// Saves once more when play has stopped. With nothing left to do, the file may still have been
// removed.
pub fn finish(edit file: SaveFile, changed: tasks.Notify) {
  until_end(changed, () => {
    _ = changed.wait_until(() => Autosave.is_over())
    save_latest(edit file) catch e { Log.line("hand: your latest moves aren't saved: {e}") }
  })

  Autosave.end()
}

// Runs `f` even after a signal, and cancels it once saving has ended.
pub fn until_end(changed: tasks.Notify, f: fn()) {
  tasks.uncanceled(forever, () => tasks.cancel_when(f, () => {
    _ = wait_for_end(changed, forever)
  }))
}

// Ends the saving if it goes on too long after a signal. Quitting has no such limit.
pub fn give_up_after_signal(changed: tasks.Notify) {
  if wait_for_end(changed, forever) { return }
  _ = tasks.uncanceled(forever, () => wait_for_end(changed, time_after_signal))
  Autosave.end()
}

fn wait_for_end(changed: tasks.Notify, timeout: Duration) -> Bool {
  changed.wait_until(timeout, () => Autosave.has_ended())
}

fn save_latest(edit file: SaveFile) {
  // The screen only says that saving works again once a save has succeeded.
  claim before Autosave.report(_, _) { SaveFile.save returned _ }

  (began, actions) = (Clock.monotonic(), Autosave.begin_save())
  file.save(actions)
  Autosave.report(actions.size, began)
}
