// Edits a map through a link that leads out of the working folder. This is a script because it's
// about the limits in package.stet, which the built program is held to.
import file_details
import io
import ./editor { Editor }

fn main() {
  io.make_folders("work")
  file_details.make_symlink("../real.json", "work/arena.json")
  var editor = Editor.on_large_map("work")
  editor.press("ws", "Saved")
  editor.quit()
  if not io.read_text("real.json").has('#') { panic("the linked file lacks the wall") }
}
