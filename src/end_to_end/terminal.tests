// Starts the real program on a simulated terminal, types at it and reads its screen.
import extra/tui
import server/scenarios { HostProcess, becomes_true, start_command, write_file }
import ../keys { left, up }
import ../river { river_file }
import ./files { row_file }

pub const out_of_date = "The file's arrival times are out of date. Press s to save them."

pub fn start(arguments: Str = "arena.json") -> HostProcess {
  editor = start_command(arguments, has_terminal: true)
  press(editor, "", "arena.json")
  editor
}

pub fn start_on(file: Str) -> HostProcess {
  write_file("arena.json", file)
  start()
}

pub fn start_on_river() -> HostProcess { start_on(river_file()) }

pub fn start_on_row() -> HostProcess { start_on(row_file()) }

pub fn screen(editor: HostProcess) -> Text {
  var pane = tui.Pane.new(80, 24, 0)
  _ = pane.push(editor.terminal_output().bytes)
  pane.frame(0).text()
}

pub fn shows(editor: HostProcess, text: Str) -> Bool { screen(editor).contains(text) }

// Types the keys, and waits for the screen to show the text.
pub fn press(editor: HostProcess, keys: Str, expected: Str) {
  editor.type_text(keys)
  expect becomes_true(1s, () => shows(editor, expected))
}

// Waits until the editor has dealt with all of the keys, and returns the screen.
pub fn screen_after(editor: HostProcess, keys: Str) -> Text {
  press(editor, "{keys}?", "Help (Esc")
  editor.type_text("\r")
  expect becomes_true(1s, () => not shows(editor, "Help (Esc"))
  screen(editor)
}

// Types the keys, and expects the screen to have all of the texts once it has dealt with them.
pub fn expect_after(editor: HostProcess, keys: Str, texts: [Str]) {
  shown = screen_after(editor, keys)
  for text in texts { expect shown.contains(text) }
}

pub fn exit_after(editor: HostProcess, keys: Str) -> Int? {
  editor.type_text(keys)
  editor.wait_for_exit(1s)
}

// The map and the sidebar for each character in turn, with the cursor in the top left corner.
pub fn views_of_map(editor: HostProcess) -> List<Text> {
  if screen_after(editor, "").contains("pen down") { editor.type_text(" ") }
  var shown = screen_after(editor, up.repeat(9) + left.repeat(9))
  while not shown.contains("▸Soldier") { shown = screen_after(editor, "c") }
  List.filled_by(4, _ => screen_after(editor, "c").cut_text("brush:").0)
}
