// Closes the terminal while the editor is minutes behind the keys, on a large map.
import io
import tasks
import ./editor { Editor, shift_right }

fn main() {
  var editor = Editor.on_large_map()
  editor.press("r{shift_right}b{shift_right}", "510,500 ground")
  editor.type_keys("ma".repeat(1000))
  _ = tasks.sleep(500ms)  // By now it has read them.
  editor.hang_up()
  _ = editor.wait_for_end()
  start = `{"team":"blue","x":505,"y":500}`
  if not io.read_text("unsaved-arena-1.json").contains(start) { panic("the copy lacks {start}") }
}
