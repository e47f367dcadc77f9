// Loads the largest new map over a small one, undoes and redoes that, and then loads the small one
// again. Each file is a new one that's renamed into place, as text editors save them.
import file_details
import io
import ./editor { Editor, blank_map, left, river }

fn main() {
  var editor = Editor.on_file(river)
  io.save("arena.json", blank_map(1024, 1024))
  editor.press("l", "Loaded from the file.")
  editor.press("r{left}b", "11,9 ground · Red 10, Blue 0")
  editor.press("s", "Saved")

  io.save("arena.json", io.read_text("arena.json").replace(`"ground":10`, `"ground":7`))
  editor.press("l", "Loaded from the file.")
  editor.press(left, "10,9 ground · Red 14, Blue 7")
  editor.press("u", "10,9 ground · Red 20, Blue 10")
  editor.press("uuu", "Imbalance    59.0")
  editor.press("u", "Nothing to undo.")
  editor.press("UUUU", "10,9 ground · Red 14, Blue 7")

  io.remove("arena.json")
  editor.press("l", "no such file")

  // Nothing writes to this, so reading it would never end.
  file_details.make_pipe("arena.json", 0x180)
  editor.press("l", "Not loaded: \"arena.json\": it's a pipe")
  io.remove("arena.json")

  io.save("arena.json", river)
  editor.press("l", "Imbalance    59.0")
  editor.quit()
}
