import file_details
import system { FakeDisk }
import ./factory
import ./save_format { whole }

with Fs, Disk, FileInfo, FileControl = FakeDisk.new()

// Steps and undos, which can go on for ever.
fn pacing(size: Int) -> List<Action> {
  List.filled_by(size, n => if n % 2 == 0 { Action.step(:east) } else { Action.undo })
}

fn resumed(path: Path) -> List<Action> {
  var file = SaveFile.new(path)
  file.resume(factory.start()).journal.list()
}

fn save_at(path: Path, actions: [Action]) {
  var file = SaveFile.new(path)
  file.save(actions)
}

test "with no save a new game begins, and what's saved is resumed" {
  expect resumed("game") == []
  save_at("game", pacing(3))
  save_at("game", pacing(5))
  expect resumed("game") == pacing(5) and Fs.files.keys() == ["game"]
}

test "only the folder that's given is made" {
  expect resumed("state/hand/save") == [] and not Fs.is_folder("state")
  expect save_at("state/hand/save", []) fails io.Error { reason: :missing, .. }

  var file = SaveFile.new("state/hand/save", folder: "state/hand")
  _ = file.resume(factory.start())
  expect file.is_writable() and Fs.files.has("state/hand/save")
}

test "a file that's refused is left alone" {
  (contents, fault) = each(
    (copy "hello".bytes, Fault.not_a_save),
    ([], :not_a_save),
    (copy title.bytes, Fault.damaged),
    (whole(save_format.encode(pacing(3))) + [0], Fault.damaged),
  )
  Fs.files["game"] = contents
  expect resumed("game") fails Refused { name: "game", fault: found } and found == fault
  expect save_at("game", pacing(5)) fails Refused { .. }
  expect Fs.files["game"] == contents and Fs.files.size == 1
}

test "a save is refused if its checksum is right, but it can't be played" {
  Fs.files["game"] = whole(each(copy "hello".bytes, save_format.encode([:undo])))
  expect resumed("game") fails Refused { fault: :damaged, .. }
}

test "a folder, or a file that can't be read, is refused" {
  io.make_folders("folder")
  expect resumed("folder") fails Refused { fault: :not_a_save, .. }
  save_at("game", pacing(1))
  Fs.denied = ["game"]
  expect resumed("game") fails io.Error { reason: :denied, .. }
}

test "a save that can only be read is resumed, and left as it is" {
  save_at("game", pacing(1))
  file_details.chmod("game", 0o444)
  expect save_at("game", pacing(2)) fails io.Error { reason: :denied, .. }
  expect resumed("game") == pacing(1)
}

test "a save is in use, by any name, until its copy of the game ends" {
  var first = SaveFile.new("game")
  _ = first.resume(factory.start())
  file_details.make_symlink("game", "link")
  for size in 1..=2 {
    expect resumed("game") fails Refused { fault: :in_use, .. }
    expect resumed("link") fails Refused { fault: :in_use, .. }
    expect save_at("game", pacing(9)) fails Refused { fault: :in_use, .. }
    first.save(pacing(size))
  }

  _ = take first
  expect resumed("link") == pacing(2)
}

test "a save that's removed is made again, and one that's put back is carried on" {
  var file = SaveFile.new("game")
  file.save(pacing(1))
  backup = io.read("game")
  file.save(pacing(2))
  if each(true, false) { io.remove("game") } else { io.save("game", backup) }
  file.save(pacing(3))
  expect resumed("game") fails Refused { fault: :in_use, .. }

  _ = take file
  expect resumed("game") == pacing(3)
}

test "another game that turns up in the save's place is left alone" {
  var late = SaveFile.new("later/game")
  _ = late.resume(factory.start())
  io.make_folders("later")
  other = each(pacing(3), pacing(1) + [Action.restart])
  save_at("later/game", other)
  expect late.save(pacing(2)) fails Refused { fault: :another_game, .. }
  expect resumed("later/game") == other
}

test "a failing disk leaves the old game or the new one, and the next try mends it" {
  save_at("game", pacing(3))
  Fs.failing_changes = [each(0..7)]
  expect save_at("game", pacing(2000)) fails io.Error { .. }
  expect [pacing(3), pacing(2000)].has(resumed("game"))

  save_at("game", pacing(2000))
  Disk.restart(0)
  expect resumed("game") == pacing(2000)
}

test "a full disk leaves the old game, from which play can go another way" {
  save_at("game", pacing(3))
  Fs.free_bytes = each(0, 1, 50)
  expect save_at("game", pacing(2000)) fails io.Error { reason: :full, .. }
  expect resumed("game") == pacing(3)

  Fs.free_bytes = 1000
  save_at("game", pacing(3) + [Action.restart])
  expect resumed("game") == pacing(3) + [Action.restart]
}

test "a power cut leaves the old game or the new one" {
  before = pacing(each(0, 3))
  if not before.is_empty() { save_at("game", before) }
  Disk.power_loss_after = each(0..14)
  save_at("game", pacing(2000)) catch _ {}
  Disk.restart(each(0..10))
  expect [before, pacing(2000)].has(resumed("game"))
}
