// The file that's being edited.
import io
import ./arena { Arena }
import ./map_file { TimeTable }
import ./survey { Survey }

pub type Document {
  pub readonly path: Path,
  // What the file held when it was last read or written, or none if there was no file.
  contents: Frozen<List<u8>>?,
  saved_arena: Frozen<Arena>,
  // The table that the file had when it was opened, until that's found to be right or is replaced.
  suspect_table: Frozen<TimeTable>? = none,
  // What each save since then was writing when it failed. A save can fail after it has replaced the
  // file, so that may hold any of these instead.
  failed_saves: List<Frozen<List<u8>>> = [],
  // From when a save is begun until one succeeds, the file may not have `saved_arena` any more.
  is_in_doubt: Bool = false,
  // The file couldn't be opened again, so the editor may have the only good copy of its map.
  is_lost: Bool = false,
}

pub data ChangedOnDisk {}

// Starts from `blank()` if there's no such file yet. Otherwise nothing counts as saved until
// `check_table` has been called.
pub fn Document.open<E>(take path: Path, blank: fn() -> Arena fails E) -> Document {
  claim never uses files except [files.read]
  claim if succeeds and not result.is_new() {
    result.suspect_table is some(ours) and any map_file.decode(_) returned decoded {
      identical(result.arena(), decoded.0) and identical(ours.value, decoded.1)
    }
  }

  Document.read(path) catch io.Error { reason: :missing, .. } {
    Document { path, contents: none, saved_arena: Frozen.of(blank()) }
  }
}

// Opening and loading both come here, so they can't differ over a file.
pub fn Document.read(take path: Path) -> Document {
  claim never uses files except [files.read]
  claim if succeeds {
    not result.is_new() and any map_file.decode(_) returned decoded {
      identical(result.arena(), decoded.0)
        and result.suspect_table is some(ours)
        and identical(ours.value, decoded.1)
    }
  }

  contents = io.read(path)
  (arena, times) = map_file.decode(contents)
  Document {
    path,
    contents: Frozen.of(contents),
    saved_arena: Frozen.of(arena),
    suspect_table: Frozen.of(times),
  }
}

// Opens the file as it is now. A missing one is a failure here, and not a new map.
pub fn Document.open_again(edit self) -> Document {
  claim never uses files except [files.read]
  claim if succeeds {
    any Document.read(_) returned opened { identical(result, opened) }
  }

  claim if fails and not @is_new() {
    every arena: Arena { not @counts_as_saved(arena) }
  }

  {
    // Reading a pipe would hold up the editor until something wrote to it.
    if io.stat(@path) is some(found) and found.kind is not :file | :folder {
      fail io.error(@path, :not_file)
    }

    Document.read(@path)
  } catch e {
    @is_lost = not @is_new()
    fail e
  }
}

// Returns false if the file's table is out of date. It takes the editor's survey because a large
// map is slow to time twice.
pub fn Document.check_table(edit self, survey: Survey) -> Bool {
  proved require identical(survey.arena, @arena())
  claim identical(self, Document { ..old self, suspect_table: @suspect_table })
  claim result == (@suspect_table is none)
  claim if result and old @suspect_table is some(times) { times.value.is_exact(survey) }

  if @suspect_table is some(times) and not times.matches(survey) { return false }
  @suspect_table = none
  true
}

pub fn Document.is_new(self) -> Bool { @contents is none }

pub fn Document.arena(self) -> Arena { @saved_arena.value }

// If not, the title says "(unsaved)", `q` asks first and Ctrl-C keeps a copy.
pub fn Document.counts_as_saved(self, arena: Arena) -> Bool {
  claim if result { arena == @arena() and @suspect_table is none }

  not @is_lost and @suspect_table is none and not @load_could_lose_edits(arena)
}

// Whether this map has work of hers that may never have reached the file, so that `l` has to ask
// before it replaces it. A table that's out of date is no work of hers, and nor is a damaged file.
pub fn Document.load_could_lose_edits(self, arena: Arena) -> Bool {
  claim if not result { arena == @arena() }

  @is_in_doubt or @saved_arena.value != arena
}

// Whether this editor read these bytes from the file, or may have written them.
fn Document.knows(self, bytes: [u8]) -> Bool {
  (@contents is some(ours) and bytes == ours.value)
    or @failed_saves.any(ours => bytes == ours.value)
}

// Unless `overwrites` is set, this refuses to replace what someone else has put in the file.
pub fn Document.save(edit self, survey: Survey, overwrites: Bool) {
  claim never uses files except [io.update]
  claim if succeeds { @counts_as_saved(survey.arena) and io.update returned _ }

  // Whatever stopped the save, the file can no longer be trusted to have her work.
  claim if fails {
    every arena: Arena { not @counts_as_saved(arena) }
  }

  contents = map_file.encode(survey).into_bytes()
  @is_in_doubt = true
  io.update(@path, found => {
    if found is some(bytes) and not @knows(bytes) and not overwrites { fail ChangedOnDisk {} }
    contents
  }) catch io.Error(problem) {
    @failed_saves.push_unique(Frozen.of(contents))
    fail problem
  }

  @contents = Frozen.of(contents)
  @saved_arena = Frozen.of(survey.arena)
  @suspect_table = none
  @failed_saves.clear()
  @is_in_doubt = false
  @is_lost = false
}

// Saves the map under a new name in the working folder, and returns that name.
pub fn save_rescue_copy(survey: Survey) -> Text {
  claim never uses files except [io.save_new]

  contents = map_file.encode(survey)
  var number = 0
  loop {
    number += 1
    name = "unsaved-arena-{number}.json"
    io.save_new("./{name}", contents) catch io.Error { reason: :exists, .. } { continue }
    return name
  }
}
