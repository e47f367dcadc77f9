// Runs the built program, PROGRAM, on a terminal of its own, for the scripts beside this file.
import exec
import io
import json
import system
import tasks
import unix { Process }
import extra/tui

pub const up = "\x1b[A"
pub const down = "\x1b[B"
pub const right = "\x1b[C"
pub const left = "\x1b[D"
pub const shift_left = "\x1b[1;2D"
pub const shift_right = "\x1b[1;2C"

pub const river: [u8] = embed "../examples/river.json"

// `screen` is a terminal emulator, on which the program's output is played.
pub type Editor { child: exec.Child, screen: tui.Pane }

// Starts it in the folder, on an arena.json that's a blank map.
pub fn Editor.on_large_map(folder: Path = ".", width: Size = 1000, height: Size = 1000) -> Editor {
  io.save("{folder}/arena.json", blank_map(width, height))
  var editor = Editor.start("{program()} arena.json", folder)
  editor.press("", "{width / 2},{height / 2} ground")
  editor
}

// Starts it on an arena.json with these contents.
pub fn Editor.on_file(contents: [u8]) -> Editor {
  io.save("arena.json", contents)
  var editor = Editor.start("{program()} arena.json", ".")
  editor.press("", "pen up")
  editor
}

// Starts it on an arena.json that doesn't exist yet.
pub fn Editor.on_new_map(width: Size, height: Size) -> Editor {
  var editor = Editor.start("{program()} arena.json --width {width} --height {height}", ".")
  editor.press("", "{width / 2},{height / 2} ground")
  editor
}

fn program() -> system.Setting { Env.get("PROGRAM") else panic("PROGRAM isn't set") }

fn Editor.start(command: exec.Command, folder: Path) -> Editor {
  options = exec.Start {
    input: :terminal,
    output: :terminal,
    folder,
    rows: 24,
    columns: 80,
    input_permit: exec.any_input(),
  }

  :started(child) = exec.start(command, options) else panic("it didn't start")
  Editor { child, screen: tui.Pane.new(80, 24, 0) }
}

pub fn blank_map(width: Size, height: Size) -> Text {
  terrain = json.encode(List.filled(height, ".".repeat(width)))
  characters = `[{"name":"Soldier","ground":10,"mud":20,"water":30}]`
  "\{\"terrain\":{terrain},\"starts\":[],\"prizes\":[],\"characters\":{characters}}"
}

pub fn Editor.type_keys(self, keys: Str) {
  terminal = Exec.stream(@child, :input) else panic("it has no terminal")
  terminal.add(keys.bytes)
}

// Returns none once the program has ended.
fn Editor.next_output(self) -> List<u8>? {
  terminal = Exec.stream(@child, :input) else panic("it has no terminal")
  tasks.limit_waits(60s, () => terminal.next())
}

// Types the keys, and waits for the screen to show the text.
pub fn Editor.press(edit self, keys: Str, text: Str) {
  @type_keys(keys)
  while not @screen.frame(0).text().contains(text) {
    output = @next_output() catch _ { none }
    _ = @screen.push(output else panic("it didn't show {text}, but {@screen.frame(0).text()}"))
  }
}

// Keeps up with an editor that's busy drawing, and returns what's on the screen by the end.
pub fn Editor.watch(edit self, time: Duration) -> Text {
  end = Clock.monotonic() + time
  while Clock.monotonic() < end { _ = @screen.push(@next_output() else panic("it has ended")) }
  @text()
}

pub fn Editor.text(self) -> Text { @screen.frame(0).text() }

pub fn Editor.hang_up(self) {
  if Exec.signal(@child, :hup, false) is not :done { panic("it didn't get the signal") }
}

pub fn Editor.terminate(self) {
  if Exec.signal(@child, :term, false) is not :done { panic("it didn't get the signal") }
}

pub fn Editor.wait_for_end(self) -> exec.StopResult {
  // Read to the end, since it can't end while the terminal's buffer is full.
  while @next_output() is not none {}
  exec.wait_for_end(@child)
}

// Quits with the map saved, so that there's no question to answer.
pub fn Editor.quit(self) {
  @type_keys("q")
  if @wait_for_end() is not :exited(0) { panic("it didn't end cleanly") }
}

// Quits, and returns the most memory that the program ever had, in bytes. The system only says if
// that's more than this script has had, so it may return this script's instead.
pub fn Editor.quit_for_peak_memory(self) -> Int {
  @type_keys("q")
  while @next_output() is not none {}
  _ = Exec.wait_without_reaping(@child)
  :ok(_, _, peak) = Exec.resource_usage(@child) else panic("it hasn't ended")
  :ok(_, _, own_peak) = Process.resource_usage() else panic("its memory isn't known")
  peak else own_peak
}
