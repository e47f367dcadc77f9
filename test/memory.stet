// Paints four rows of a large map with the pen, undoes and redoes them, and checks how much memory
// that took.
import io
import ./editor { Editor, down, left, right, up }

const side = 256

fn main() {
  var editor = Editor.on_new_map(side, side)
  editor.press(up.repeat(side / 2) + left.repeat(side / 2), "\n0,0 ground")
  two_rows = right.repeat(side - 1) + down + left.repeat(side - 1)
  editor.press(" {two_rows}", "\n0,1 wall")
  editor.press("{down}{two_rows} ", "wall, pen up")
  expect_walls(edit editor, 4)

  editor.press("u".repeat(4 * side), "pen up")
  expect_walls(edit editor, 0)
  editor.press("u", "Nothing to undo.")

  editor.press("U".repeat(4 * side), "pen up")
  expect_walls(edit editor, 4)

  peak = editor.quit_for_peak_memory()
  if peak >= 100_000_000 { panic("it took {peak} bytes") }
}

// Saves the map, which should have this many rows of wall at the top, and no other walls.
fn expect_walls(edit editor: Editor, rows: Size) {
  editor.press("s", "Saved")
  file = io.read_text("arena.json")
  is_at_top = file.lines()[2..2 + rows].all(line => line.count("#") == side)
  if not is_at_top or file.count("#") != rows * side {
    panic("it doesn't have {rows} rows of wall")
  }
}
