// Evens out a prize on a large map. Whole screens are tested with a ui.Session instead.
import io
import ./editor { Editor, shift_left, shift_right }

fn main() {
  var editor = Editor.on_large_map()

  // Red starts 100 cells to the left of the prize, and Blue starts 105 cells to its right.
  editor.press("p{shift_left.repeat(20)}r{shift_right.repeat(41)}b\t", "1000  1050  Red +50")
  editor.press("1s", "Saved")
  editor.quit()
  row = `{"character":"Soldier","prize":"A","red":1020,"blue":1030}`
  if not io.read_text("arena.json").contains(row) { panic("the saved table lacks {row}") }
}
