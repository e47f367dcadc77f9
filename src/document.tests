import system { FakeDisk }
import ./sketch { sketch }

with Fs, Disk, FileInfo, FileControl = FakeDisk.new()

const before = "R.AB"
const after = "R%AB"

fn read_or_blank() -> Reading { Reading.or_blank("arena.json", () => Arena.new(1, 1)) }

fn document_for(reading: Reading) -> Document {
  Document.new(reading, Survey.of(reading.arena.value))
}

fn opened() -> Document {
  io.save("arena.json", map_file.encode(Survey.of(sketch(before))))
  document = document_for(read_or_blank())
  expect not document.has_stale_table() and document.counts_as_saved(sketch(before))
  document
}

fn on_disk() -> Arena { read_or_blank().arena.value }

// Returns false if the save failed.
fn try_save(edit document: Document, picture: Str) -> Bool {
  document.save(Survey.of(sketch(picture)), overwrites: false) catch io.Error(_) { return false }
  true
}

test "a power cut during a save leaves the old map or the new one" {
  var document = opened()
  Disk.power_loss_after = each(0..12)
  is_saved = try_save(edit document, after)
  Disk.restart(each(0..10))
  expect on_disk() == sketch(after) or (not is_saved and on_disk() == sketch(before))
}

test "wherever a save fails, no map counts as saved unless it's the one in the file" {
  var document = opened()
  Fs.failing_changes = [each(0..12)]
  is_saved = try_save(edit document, after)
  expect document.counts_as_saved(sketch(after)) == is_saved
  expect on_disk() == sketch(after) or (not is_saved and on_disk() == sketch(before))
  expect not document.counts_as_saved(sketch(before)) or on_disk() == sketch(before)
}

test "a save can be tried again, without mistaking the one that failed for someone else's" {
  var document = opened()
  Fs.failing_changes = [each(0..12)]
  _ = try_save(edit document, after)
  Fs.failing_changes = []
  expect try_save(edit document, "R~AB")
  expect document.counts_as_saved(sketch("R~AB")) and on_disk() == sketch("R~AB")
}

test "someone else's change is still noticed after a save has failed" {
  var document = opened()
  Fs.failing_changes = [each(0..12)]
  _ = try_save(edit document, after)
  Fs.failing_changes = []
  io.save("arena.json", "theirs")
  expect try_save(edit document, after) fails ChangedOnDisk {}
  expect io.read_text("arena.json") == "theirs"
}

test "a file that's opened again has someone else's change, and a save only minds a later one" {
  var document = opened()
  io.save("arena.json", map_file.encode(Survey.of(sketch(after))))
  document = document_for(document.read_again())
  expect document.arena() == sketch(after) and try_save(edit document, "R~AB")
  document = document_for(document.read_again())
  io.save("arena.json", map_file.encode(Survey.of(sketch(after))))
  expect try_save(edit document, before) fails ChangedOnDisk {}
}

test "a map whose file can't be opened again is unsaved until it's saved, but has no edits" {
  var document = opened()
  io.remove("arena.json")
  expect document.read_again() fails io.Error { reason: :missing, .. }
  expect not document.counts_as_saved(sketch(before))
    and not document.load_could_lose_edits(sketch(before))
  expect try_save(edit document, before) and document.counts_as_saved(sketch(before))
}

test "a blank map that has never had a file has nothing to lose" {
  var document = document_for(read_or_blank())
  expect document.read_again() fails io.Error { reason: :missing, .. }
  expect document.counts_as_saved(Arena.new(1, 1))
}

test "a folder in the file's place is refused as one" {
  var document = opened()
  io.remove("arena.json")
  io.make_folders("arena.json")
  expect document.read_again() fails io.Error { reason: :is_folder, .. }
}
