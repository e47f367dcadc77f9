// The file that's being edited, and whether the map on the screen is saved in it.
import io
import ./arena { Arena }
import ./map_file { TimeTable }
import ./survey { Survey }

// What was found at a path. It becomes a Document once its map has been timed, which is slow enough
// to wait until the map is known to be wanted.
pub type Reading {
  path: Path,
  pub readonly arena: Frozen<Arena>,
  // Both of these are none if there's no file yet.
  contents: Frozen<List<u8>>?,
  times: TimeTable?,
}

// Opening and loading both come here, so they can't differ over a file.
pub fn Reading.of(take path: Path) -> Reading {
  claim never uses files except [files.read]
  claim if succeeds {
    not result.is_new()
      and any map_file.decode(_) returned decoded { result.has(decoded.0, decoded.1) }
  }

  contents = io.read(path)
  (arena, times) = map_file.decode(contents)
  Reading { path, arena: Frozen.of(arena), contents: Frozen.of(contents), times }
}

// Starts from `blank()` if there's no such file yet.
pub fn Reading.or_blank<E>(take path: Path, blank: fn() -> Arena fails E) -> Reading {
  claim never uses files except [files.read]
  claim if succeeds and not result.is_new() {
    any map_file.decode(_) returned decoded { result.has(decoded.0, decoded.1) }
  }

  Reading.of(path) catch io.Error { reason: :missing, .. } {
    Reading { path, arena: Frozen.of(blank()), contents: none, times: none }
  }
}

pub fn Reading.is_new(self) -> Bool { @contents is none }

spec fn Reading.has(self, arena: Arena, times: TimeTable) -> Bool {
  identical(@arena.value, arena) and @times is some(ours) and identical(ours, times)
}

// How far the file can be trusted. Only a save or a load that succeeds leads back to `trusted`.
type Status =
  // As far as the editor knows, the file has the saved map and its times, or is still to be made.
  | trusted
  // It has the saved map, but with a table that's out of date.
  | stale_table
  // It couldn't be read again, so the editor may have the only good copy of the map.
  | load_failed
  // It may not have the saved map any more. A save can fail after it has replaced the file, so that
  // may hold what any of the failed saves was writing.
  | save_failed(attempts: List<Frozen<List<u8>>>)

pub type Document {
  pub readonly path: Path,
  // What the file held when it was last read or written, or none if there was no file.
  contents: Frozen<List<u8>>?,
  saved_arena: Frozen<Arena>,
  status: Status,
}

pub data ChangedOnDisk {}

// Checks the file's table. It takes the editor's survey because a large map is slow to time twice.
pub fn Document.new(take reading: Reading, survey: Survey) -> Document {
  proved require identical(survey.arena, reading.arena.value)
  claim identical(result.arena(), (old reading).arena.value),
    result.is_new() == (old reading).is_new()
  claim if result.status is :trusted and (old reading).times is some(times) {
    times.is_exact(survey)
  }

  is_stale = reading.times is some(times) and not times.matches(survey)
  Document {
    path: reading.path,
    contents: reading.contents,
    saved_arena: reading.arena,
    status: if is_stale { :stale_table } else { :trusted },
  }
}

pub fn Document.is_new(self) -> Bool { @contents is none }

pub fn Document.arena(self) -> Arena { @saved_arena.value }

pub fn Document.has_stale_table(self) -> Bool { @status is :stale_table }

// If not, the title says "(unsaved)", `q` asks first and Ctrl-C keeps a copy.
pub fn Document.counts_as_saved(self, arena: Arena) -> Bool {
  claim if result { arena == @arena() and @status is :trusted }

  @status is :trusted and @saved_arena.value == arena
}

// Whether this map has work of hers that may never have reached the file, so that `l` has to ask
// before it replaces it. A table that's out of date is no work of hers, and nor is a damaged file.
pub fn Document.load_could_lose_edits(self, arena: Arena) -> Bool {
  claim if not result { arena == @arena() }

  @status is :save_failed(_) or @saved_arena.value != arena
}

// Reads the file as it is now. A missing one is a failure here, and not a new map.
pub fn Document.read_again(edit self) -> Reading {
  claim never uses files except [files.read]
  claim if succeeds {
    any Reading.of(_) returned reading { identical(result, reading) }
  }

  claim if fails and not @is_new() {
    every arena: Arena { not @counts_as_saved(arena) }
  }

  {
    // Reading a pipe would hold up the editor until something wrote to it.
    if io.stat(@path) is some(found) and found.kind is not :file | :folder {
      fail io.error(@path, :not_file)
    }

    Reading.of(@path)
  } catch e {
    // A failed save mustn't be forgotten, since `l` still has to ask about it.
    if not @is_new() and @status is not :save_failed(_) { @status = :load_failed }
    fail e
  }
}

// Unless `overwrites` is set, this refuses to replace what someone else has put in the file.
pub fn Document.save(edit self, survey: Survey, overwrites: Bool) {
  claim never uses files except [io.update]
  claim if succeeds { @counts_as_saved(survey.arena) and io.update returned _ }

  // Whatever stopped the save, the file can no longer be trusted to have her work.
  claim if fails {
    every arena: Arena { not @counts_as_saved(arena) }
  }

  contents = map_file.encode(survey).into_bytes()
  io.update(@path, found => {
    if found is some(bytes) and not @knows(bytes) and not overwrites { fail ChangedOnDisk {} }
    contents
  }) catch e {
    var attempts = @failed_attempts()
    if e is io.Error(_) { attempts.push_unique(Frozen.of(contents)) }
    @status = :save_failed(attempts)
    fail e
  }

  @contents = Frozen.of(contents)
  @saved_arena = Frozen.of(survey.arena)
  @status = :trusted
}

// Whether this editor read these bytes from the file, or may have written them.
fn Document.knows(self, bytes: [u8]) -> Bool {
  (@contents is some(ours) and bytes == ours.value)
    or @failed_attempts().any(ours => bytes == ours.value)
}

fn Document.failed_attempts(self) -> List<Frozen<List<u8>>> {
  if @status is :save_failed(attempts) { attempts } else { [] }
}

// Saves the map under a new name in the working folder, and returns that name.
pub fn save_rescue_copy(survey: Survey) -> Text {
  claim never uses files except [io.save_new]

  contents = map_file.encode(survey)
  var number = 0
  loop {
    number += 1
    name = "unsaved-arena-{number}.json"
    io.save_new("./{name}", contents) catch io.Error { reason: :exists, .. } { continue }
    return name
  }
}
