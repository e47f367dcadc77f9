// Runs the view with no terminal, for tests to type at.
import extra/term_ui as ui
import extra/tui
import ./app { App }
import ./arena { Arena }
import ./document { Reading }
import ./saving { Saving, open_editor }
import ./view

// Without `saving`, the keys that save, load and quit do nothing, and a test needs no disk.
pub data Editor { app: App, session: ui.Session = ui.Session.new((80, 24)), saving: Saving? = none }

pub fn Editor.new(take arena: Arena) -> Editor { Editor { app: App.new(arena) } }

// Opens a file on the test's fake disk.
pub fn Editor.open(take path: Path) -> Editor {
  (app, saving) = open_editor(Reading.of(path))
  Editor { app, saving }
}

pub fn Editor.resize(edit self, columns: Int, rows: Int) { @session.resize((columns, rows)) }

pub fn Editor.frame(edit self) -> tui.Frame {
  @session.render((edit provider) => with ui.View = edit provider {
    view.show(edit @app, "arena.json")
    if edit @saving is some(saving) { saving.show(edit @app) }
  })
}

// Types the keys with no time passing, and returns the text on the screen.
pub fn Editor.press(edit self, keys: Str) -> Text {
  @session.send_keys(keys, uses_alt: false)
  @frame().text()
}

// The screen has to be 24 rows high.
pub fn line_under_map(screen: Str) -> Text { screen.lines()[21].trim_end() }
