// Types into the built program, PROGRAM, on a terminal of its own, and checks what it draws.
//
// It evens out a prize on a large map. Whole screens are tested with a ui.Session instead.
import exec
import io
import json
import net
import settings
import tasks
import extra/tui

const shift_left = "\x1b[1;2D"
const shift_right = "\x1b[1;2C"

// Plays the program's output on `screen`, which is a terminal emulator, until that shows `text`.
fn wait_for(terminal: net.Conn, edit screen: tui.Pane, text: Str) {
  while not screen.frame(0).text().contains(text) {
    output = tasks.limit_waits(60s, () => terminal.next()) catch _ { none }
    _ = screen.push(output else panic("it didn't show {text}, but {screen.frame(0).text()}"))
  }
}

fn blank_map(side: Size) -> Text {
  terrain = json.encode(List.filled(side, ".".repeat(side)))
  characters = `[{"name":"Soldier","ground":10,"mud":20,"water":30}]`
  "\{\"terrain\":{terrain},\"starts\":[],\"prizes\":[],\"characters\":{characters}}"
}

fn main() {
  io.save("arena.json", blank_map(1000))
  program = settings.program("PROGRAM") else panic("PROGRAM isn't set")
  options = exec.Start {
    input: :terminal,
    output: :terminal,
    rows: 24,
    columns: 80,
    input_permit: exec.any_input(),
  }

  :started(child) = exec.start("{program} arena.json", options) else panic("it didn't start")
  terminal = Exec.stream(child, :input) else panic("it has no terminal")
  var screen = tui.Pane.new(80, 24, 0)
  wait_for(terminal, edit screen, "500,500 ground")

  // Red starts 100 cells to the left of the prize, and Blue starts 105 cells to its right.
  terminal.add("p{shift_left.repeat(20)}r{shift_right.repeat(41)}b\t".bytes)
  wait_for(terminal, edit screen, "1000  1050  Red +50")
  terminal.add("1s".bytes)
  wait_for(terminal, edit screen, "Saved")
  terminal.add("q".bytes)

  // Read to the end, since it can't end while the terminal's buffer is full.
  while tasks.limit_waits(60s, () => terminal.next()) is not none {}
  if not exec.wait_for_end(child) is :exited(0) { panic("it didn't end cleanly") }
  row = `{"character":"Soldier","prize":"A","red":1020,"blue":1030}`
  if not io.read_text("arena.json").contains(row) { panic("the saved table lacks {row}") }
}
