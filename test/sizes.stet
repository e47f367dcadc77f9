// Edits the largest new maps, and a file whose map is larger than those.
import io
import ./editor { Editor }

fn main() {
  paint_and_save(Editor.on_new_map(1024, 1024), 1024 * 1024)
  paint_and_save(Editor.on_new_map(65535, 16), 65535 * 16)
  paint_and_save(Editor.on_large_map(width: 1025, height: 1024), 1025 * 1024)
}

fn paint_and_save(take editor: Editor, cells: Int) {
  editor.press("ws", "Saved")
  editor.quit()
  file = io.read_text("arena.json")
  if file.count("#") != 1 or file.count(".") != cells - 1 { panic("the file has the wrong cells") }
  io.remove("arena.json")
}
