// Saves the game in a task of its own, so that no key waits for the disk.
import tasks
import ./game { Action }
import ./history { History }
import ./save_file { SaveFile }

// The rest between two tries, or two looks at the file. It leaves a slow disk most of the second
// that a kill may lose.
const pause = 200ms

// What the screen's task and the saving task tell each other.
pub shared port Autosave = Progress { offer, stop, is_working, latest, is_due, is_over, report }

pub type Progress {
  journal: History<Action>,
  // How many actions the file holds, or none while saving fails. A journal only grows.
  saved_size: Size?,
  has_stopped: Bool = false,
  // Woken whenever one of those changes.
  changed: tasks.Notify,
}

pub fn Progress.new(
  take journal: History<Action>,
  is_saved: Bool,
  changed: tasks.Notify,
) -> Progress {
  saved_size = if is_saved { journal.size } else { none }
  Progress { journal, saved_size, changed }
}

fn Progress.offer(edit self, journal: History<Action>) {
  if journal.size == @journal.size { return }
  @journal = journal
  @changed.wake_all()
}

fn Progress.stop(edit self) {
  @has_stopped = true
  @changed.wake_all()
}

fn Progress.is_working(self) -> Bool { @saved_size is not none }

fn Progress.latest(self) -> List<Action> { @journal.list() }

fn Progress.is_due(self) -> Bool { @saved_size != @journal.size }

fn Progress.is_over(self) -> Bool { @has_stopped }

fn Progress.report(edit self, saved_size: Size?) {
  @saved_size = saved_size
  @changed.wake_all()
}

// Saves each journal that's offered, and saves again if the file is removed or changed meanwhile,
// until it's stopped or a signal cancels it.
pub fn run(edit file: SaveFile, changed: tasks.Notify) {
  while not Autosave.is_over() and not tasks.is_canceled() {
    if Autosave.is_due() or not file.is_intact() {
      save_latest(edit file) catch _ { Autosave.report(none) }
      _ = changed.wait_until(pause, () => Autosave.is_over())
    } else {
      _ = changed.wait_until(pause, () => Autosave.is_due() or Autosave.is_over())
    }
  }
}

// Saves once more, even after a signal. With nothing left to do, the file may still have been
// removed. This has no time limit of its own, since main gives a signal one, and quitting has none.
pub fn finish(edit file: SaveFile) { tasks.uncanceled(forever, () => save_latest(edit file)) }

fn save_latest(edit file: SaveFile) {
  // The screen only says that saving works again once a save has succeeded.
  claim before Autosave.report(_) { SaveFile.save returned _ }

  actions = Autosave.latest()
  file.save(actions)
  Autosave.report(actions.size)
}
