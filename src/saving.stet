// The keys that save, load and quit, and the questions that they may ask first.
import io
import extra/term_ui as ui
import ./app { App }
import ./document { ChangedOnDisk, Document, Reading }
import ./map_file

type Question = save_before_quitting | overwrite | discard_before_loading

pub type Saving { pub readonly document: Document, question: Question? = none }

const stale_table_notice = "The file's arrival times are out of date. Press s to save them."

// Begins editing what was read, and tells the designer if the file's table isn't that map's.
pub fn open_editor(take reading: Reading) -> (App, Saving) {
  var app = App.new(reading.arena.value)
  document = Document.new(reading, app.survey.value)
  if document.has_stale_table() { app.notice = stale_table_notice }
  (app, Saving { document })
}

// The mark comes first, since a title that's too long loses its end.
pub fn Saving.title(self, app: App) -> Text {
  mark = if @document.counts_as_saved(app.survey.arena) { "" } else { "(unsaved) " }
  path = @document.path.display()
  (whole, after_slash) = path.cut_last('/')
  "{mark}{after_slash else whole}"
}

pub fn Saving.show(edit self, edit app: App) {
  // It only quits with the map saved, or when she answers that she wants to discard it.
  claim before ui.quit() {
    (last Document.counts_as_saved(_, held) returned true
        and identical(held, (old app).survey.arena))
      or (last Document.save(_, saved, _) returned _ and identical(saved, (old app).survey.value))
      or last ui.is_pressed(:char('n')) returned true
  }

  // What's saved is her own map, and never a preview.
  claim before Document.save(_, saved, _) { identical(saved, (old app).survey.value) }

  // It only writes over someone else's change when she answers that it should.
  claim before Document.save(_, _, overwrites) {
    not overwrites or last ui.is_pressed(:char('o')) returned true
  }

  // A load only replaces work of hers that never reached the file when she answers that it should.
  claim app.survey.arena == (old app).survey.arena
    or not (old @document).load_could_lose_edits((old app).survey.arena)
    or Document.save returned _
    or ui.is_pressed(:char('d')) returned true

  // Whatever she answers, and whatever the file holds, no map that she's had is put beyond undo.
  claim app.can_undo_to(old app)

  // Nothing is loaded while she's looking for a fix or choosing one.
  claim if (old app).fixing is not none { identical(app, old app) }

  if app.fixing is not none { return }  // The fixes have keys of their own.
  if ui.is_pressed(:char('s')) { _ = @try_save(edit app, overwrites: false) }
  if ui.is_pressed(:char('q')) {
    if @document.counts_as_saved(app.survey.arena) {
      ui.quit()
    } else {
      @question = :save_before_quitting
    }
  }

  match @question {
    none => {}
    some(:save_before_quitting) => @ask_before_quitting(edit app)
    some(:overwrite) => @ask_before_overwriting(edit app)
    some(:discard_before_loading) => @ask_before_loading(edit app)
  }

  if ui.is_pressed(:char('l')) { @try_load(edit app, discards: false) }
}

fn Saving.ask_before_quitting(edit self, edit app: App) {
  ui.dialog("quit", "Save your changes?", () => {
    if ui.is_pressed(:char('y'), help: "save and quit") and @try_save(edit app, overwrites: false) {
      ui.quit()
    }

    if ui.is_pressed(:char('n'), help: "discard") { ui.quit() }
    if ui.is_pressed(:escape, help: "stay") { @question = none }
    ui.key_help()
  })
}

fn Saving.ask_before_overwriting(edit self, edit app: App) {
  ui.dialog("overwrite", "Something else has changed the file", () => {
    if ui.is_pressed(:char('o'), help: "overwrite it") { _ = @try_save(edit app, overwrites: true) }
    if ui.is_pressed(:escape, help: "leave it") { @question = none }
    ui.key_help()
  })
}

// The key isn't `y`, which keeps her changes when she quits.
fn Saving.ask_before_loading(edit self, edit app: App) {
  ui.dialog("load", "Loading would lose your unsaved changes", () => {
    if ui.is_pressed(:char('d'), help: "discard and load") { @try_load(edit app, discards: true) }
    if ui.is_pressed(:escape, help: "keep them") { @question = none }
    ui.key_help()
  })
}

// Returns true if the map was saved. Otherwise it tells the designer why not.
fn Saving.try_save(edit self, edit app: App, overwrites: Bool) -> Bool {
  @question = none
  @document.save(app.survey.value, overwrites) catch e {
    match e {
      ChangedOnDisk(_) => @question = :overwrite
      io.Error(problem) => app.notice = "Not saved: {problem}"
    }

    return false
  }

  app.notice = "Saved, with the table of arrival times."
  true
}

// Unless `discards` is set, this asks before it replaces work of hers. It reads the file first,
// since there's nothing to ask if that can't be loaded.
fn Saving.try_load(edit self, edit app: App, discards: Bool) {
  claim never uses files except [files.read]

  // The map is the file's, with its own times, unless she has to be asked first.
  claim every Document.read_again(_) returned reading {
    @question == :discard_before_loading
      or (app.has_loaded(reading.arena.value, old app)
        and identical(@document.arena(), reading.arena.value))
  }

  // Failing or asking leaves her map, undo, redo and place as they were.
  claim (Document.read_again returned _ and @question is none) or app.has_same_work(old app)

  @question = none
  reading = @document.read_again() catch e {
    app.notice = match e {
      io.Error(problem) => "Not loaded: {problem}"
      map_file.Invalid(invalid) => "Not loaded: {invalid.reason}"
    }

    return
  }

  loses_work =
    @document.load_could_lose_edits(app.survey.arena) and reading.arena.value != app.survey.arena
  if loses_work and not discards {
    @question = :discard_before_loading
    return
  }

  app.load(reading.arena.value)
  @document = Document.new(reading, app.survey.value)
  app.notice = if @document.has_stale_table() {
    stale_table_notice
  } else {
    "Loaded from the file."
  }
}
