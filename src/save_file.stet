// The file that the game is saved in. It's changed in place, and never replaced, so that one lock
// on the file itself keeps out other copies of the program, whatever name they know it by.
import file_details
import io
import tasks
import ./game { Action, Game }
import ./save_format { Fault, head, head_size, title }
import ./world { World }

// This is long enough for a copy that's just ending, or only looking, to let go.
const lock_wait = 100ms

// A file that's left alone.
pub data Refused { name: Text, fault: Fault }

pub Refused is Shown {
  fn text(self) -> LogLine { "{@name}: {@fault.message}" }
}

pub type SaveFile {
  path: Path,
  // The folder to make if it's missing.
  folder: Path?,
  // The open file that has the lock.
  locked: io.File? = none,
  // What this copy last resumed or saved. It's none after a change that failed, whose bytes may
  // read back and yet not be on the disk.
  known_log: List<u8>? = none,
}

pub fn SaveFile.new(take path: Path, take folder: Path? = none) -> SaveFile {
  SaveFile { path, folder }
}

// Whether this copy has a save that it can write to.
pub fn SaveFile.is_writable(self) -> Bool { @locked is not none }

// The saved game, or a new one if there's no save.
pub fn SaveFile.resume(edit self, take start: World) -> Game {
  // Starting changes no file that's already there, so one that's refused stays as it was.
  claim never uses files except [
    files.read,
    io.make_folders,
    io.save_new,
    io.open_to_write,
    io.File.lock,
  ]

  _ = @make_if_missing() catch _ {}  // Play goes on, and `save` tries again.
  file = io.open_to_write(@path, create: false) catch _ {
    // A save that can only be read is still resumed, though it can't be locked or changed.
    readable = io.open(@path) catch io.Error { reason: :missing | :not_folder, .. } {
      return Game.new(start)
    }

    return replay(readable, read_log(readable), start)
  }

  lock(file)
  log = read_log(file)
  game = replay(file, log, start)
  (@locked, @known_log) = (file, log)
  game
}

// Whether the save is still the file that this copy locked, with just what it last resumed or
// saved. This reads all of it, since a file can change and keep its size and its time.
pub fn SaveFile.is_intact(self) -> Bool {
  claim never uses files except [files.read]

  {
    file = io.open(@path)
    @has_lock_on(file) and read_log(file) == @known_log
  } catch _ {
    false
  }
}

fn SaveFile.has_lock_on(self, file: io.File) -> Bool {
  @locked is some(locked) and locked.stat().is_same_file(file.stat())
}

// The file may have been removed or replaced since the last save, so this looks at it afresh.
pub fn SaveFile.save(edit self, actions: [Action]) {
  // A file is only changed if it has been read as a save, and the new log keeps all of that one.
  claim before grow(_, old_log, new_log) {
    last read_log returned found and found == old_log and new_log.starts_with(found)
  }

  claim never uses files except [
    files.read,
    io.make_folders,
    io.save_new,
    io.open_to_write,
    io.File.lock,
    grow,
  ]

  // The writing is only left out if this copy had saved all that before, and has found it again.
  claim if succeeds {
    grow returned _
      or (last read_log returned found
        and found == save_format.encode(actions)
        and old @known_log == found)
  }

  @make_if_missing()
  file = io.open_to_write(@path, create: false)
  needs_lock = not @has_lock_on(file)
  if needs_lock { lock(file) }

  new_log = save_format.encode(actions)
  old_log = read_earlier_log(file, new_log)
  failure = @try_to_update(file, old_log, new_log)

  // The lock is kept whether or not that worked. A sync that was canceled keeps its file locked,
  // and would shut out the next try.
  if needs_lock { @locked = file }
  if failure is some(e) { fail e }

  // The file may have been moved away during the syncs.
  if not @has_lock_on(io.open(@path)) { fail io.error(@path, :changed) }
}

// Gives the file the new log, unless that's known to be on the disk already.
fn SaveFile.try_to_update(
  edit self,
  file: io.File,
  old_log: [u8],
  take new_log: List<u8>,
) -> io.Error? {
  if old_log == new_log and @known_log == new_log { return none }

  @known_log = none
  grow(file, old_log, new_log) catch e { return e }
  @known_log = new_log
  none
}

fn SaveFile.make_if_missing(self) {
  if io.stat(@path) is not none { return }

  // A link stays a link, and the save is made where it leads.
  path = if io.exists(@path) { file_details.resolve_link(@path) } else { @path }

  // If these were canceled, they'd hold up the screen while they finished their syncs.
  tasks.uncanceled(forever, () => {
    if @folder is some(folder) { io.make_folders(folder) }

    // If another copy gets there first, the lock decides between them.
    io.save_new(path, head([], is_growing: false)) catch io.Error { reason: :exists, .. } {}
  })
}

fn refused(file: io.File, fault: Fault) -> Refused { Refused { name: file.name, fault } }

fn lock(file: io.File) {
  file.lock(lock_wait) catch io.Error { reason: :busy, .. } { fail refused(file, :in_use) }
}

fn replay(file: io.File, log: [u8], take start: World) -> Game {
  actions = save_format.decode(log) catch fault { fail refused(file, fault) }
  Game.replay(start, actions) else fail refused(file, :damaged)
}

fn read_log(file: io.File) -> List<u8> {
  // Something else may never end, or be far too large to read.
  if file.stat().kind != :file { fail refused(file, :not_a_save) }
  if file.read_exact(0, title.size) != title.bytes { fail refused(file, :not_a_save) }
  contents = file.read_all()
  save_format.log_in(contents) catch fault { fail refused(file, fault) }
}

// The file's log, if it's an earlier save of the game that has this one.
fn read_earlier_log(file: io.File, new_log: [u8]) -> List<u8> {
  old_log = read_log(file)
  if not new_log.starts_with(old_log) { fail refused(file, :another_game) }
  old_log
}

// Wherever this is cut short, the file holds either the old log or the new one.
fn grow(file: io.File, old_log: [u8], new_log: [u8]) {
  (growing, whole) = (head(old_log, is_growing: true), head(new_log, is_growing: false))
  file.write_at(0, growing)
  file.resize(head_size + old_log.size)  // An earlier try may have left something.
  sync_and_check(file, growing + old_log)

  file.write_at(head_size + old_log.size, new_log[old_log.size..])
  sync_and_check(file, growing + new_log)

  file.write_at(0, whole)
  sync_and_check(file, whole + new_log)
}

// A sync can take seconds, and something else may be copied over the file meanwhile.
fn sync_and_check(file: io.File, contents: [u8]) {
  file.sync()
  if file.size() != contents.size or file.read_all() != contents { fail file.error(:changed) }
}
