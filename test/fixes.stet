// Times the search for fixes on the river example, and stopping it on large maps.
import io
import ./editor { Editor, down, left, right, river, up }

fn main() {
  search_large_map()
  search_largest_map()
  var editor = Editor.on_file(river)
  within_time(3s, "the river example's search", () => editor.press("f", "Paint water at 6,3"))
}

fn search_large_map() {
  var editor = Editor.on_new_map(256, 256)
  editor.press("{up.repeat(118)}{left.repeat(118)}r", "\n10,10 ground")
  editor.press("{down.repeat(190)}{right.repeat(190)}b", "\n200,200 ground")
  editor.press("{up.repeat(150)}{left.repeat(150)}p", "pen up · A")

  editor.press("f", "Looking for fixes")
  if editor.watch(1s) == editor.watch(4s) { panic("it shows no progress") }
  within_time(1s, "Esc", () => editor.press("\x1b", "Esc   go back"))
  if not editor.text().contains("Stopped early") { panic("it doesn't say that it stopped early") }
  listed = word_after(editor.text(), "\n▸")
  editor.press("\r", "pen up")
  if word_after(editor.text(), "Imbalance") != listed { panic("Enter didn't leave {listed}") }

  // Saving gives the map to compare with. Saving a later edit, and undoing it, leaves that unsaved.
  editor.press("s", "Saved")
  saved = io.read_text("arena.json")
  editor.press("m", "(unsaved)")
  editor.press("s", "Saved")
  editor.press("uf", "Looking for fixes")
  _ = editor.watch(1s)
  editor.terminate()
  within_time(2s, "SIGTERM", () => { _ = editor.wait_for_end() })
  if io.read_text("unsaved-arena-1.json") != saved { panic("the copy isn't her map") }
  io.remove("arena.json")
}

fn search_largest_map() {
  var editor = Editor.on_new_map(1024, 1024)
  editor.press("p{right}r{right.repeat(9)}bf", "Looking for fixes: starts")
  editor.press("\x1b", "Move A from 512,512 to 516,")
  editor.press("\rs", "Saved")
  editor.quit()
}

fn word_after(screen: Str, label: Str) -> Text {
  rest = screen.cut_text(label).1 else panic("{label} isn't on the screen")
  rest.words().first() else panic("nothing follows {label}")
}

fn within_time<E>(limit: Duration, what: Str, work: fn() fails E) {
  start = Clock.monotonic()
  work()
  taken = Clock.monotonic() - start
  if taken > limit { panic("{what} took {taken}") }
}
