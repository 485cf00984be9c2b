// Reads and changes the files of player.tests' simulated machine, as another program would.
import file_details
import io
import server/scenarios { main_host, read_file_bytes }
import ./save_format

pub const usual_save: Path = "/home/kim/.local/state/hand/save"

pub fn bytes_of(path: Str) -> List<u8> { read_file_bytes(path) else panic("it isn't there") }

// How many actions a start would resume from this file, or none if it would find no save there.
pub fn actions_in(path: Str) -> Size? {
  contents = try read_file_bytes(path)
  save_format.decode(save_format.log_in(contents)).size catch _ { none }
}

// How many writes, syncs and other changes the disk has been asked for.
pub fn disk_changes() -> Int { main_host().edit_disk(disk => disk.changes_tried) }

// Changes the file's bytes in place, as cp does. Its time is put back, so that gives nothing away.
pub fn overwrite(path: Path, contents: [u8]) {
  main_host().run_function(() => {
    file = io.open_to_write(path, durable: false)
    modified = file.stat().modified
    file.resize(0)
    file.write_at(0, contents)
    file_details.set_metadata(file, modified: modified)
  })
}

// Renames a new file over it, as a program that syncs folders does.
pub fn replace_file(path: Path, contents: [u8]) {
  main_host().run_function(() => io.save(path, contents, durable: false))
}

pub fn make_folder(path: Path) { main_host().run_function(() => io.make_folders(path)) }

pub fn remove_folder(path: Path) { main_host().run_function(() => io.remove_tree(path)) }
