// These tests run the real main on a simulated machine with a terminal.
import json { Json }
import random
import extra/tui
import server/scenarios {
  HostProcess, becomes_true, main_host, read_file, run_command, start_command, write_file,
}
import ./driver { line_under_map }
import ./keys { down, left, random_keys, shift_right, up }
import ./model { model_team_times }
import ./river { river_cast, river_file, river_map, river_with }
import ./sketch { cell, random_marked_picture, sketch }
import ./survey { Survey }

// Runs the scene on a machine that has the editor installed, and an empty working folder.
fn on_machine(scene: fn()) { scenarios.run(main, autostart: false, scene) }

fn screen(editor: HostProcess) -> Text {
  var pane = tui.Pane.new(80, 24, 0)
  _ = pane.push(editor.terminal_output().bytes)
  pane.frame(0).text()
}

// Types the keys, and waits for the screen to show the text.
fn press(editor: HostProcess, keys: Str, expected: Str) {
  editor.type_text(keys)
  expect becomes_true(1s, () => shows(editor, expected))
}

fn start(arguments: Str = "arena.json") -> HostProcess {
  editor = start_command(arguments, has_terminal: true)
  press(editor, "", "arena.json")
  editor
}

fn exit_after(editor: HostProcess, keys: Str) -> Int? {
  editor.type_text(keys)
  editor.wait_for_exit(1s)
}

fn file_for(picture: Str) -> Text { map_file.encode(Survey.of(sketch(picture))) }

test "a new map is saved, and opens again" with scenarios {
  on_machine(() => {
    first = start("arena.json --width 3 --height 1")
    press(first, "p\x1b[Dr\x1b[C\x1b[Cb", "(unsaved)")
    press(first, "s", "Saved")
    expect exit_after(first, "q") == 0 and saved_file() == file_for("RAB")
    press(start(), "", "10    10  tie")
  })
}

// Waits until the editor has dealt with all of the keys, and returns the screen.
fn screen_after(editor: HostProcess, keys: Str) -> Text {
  press(editor, "{keys}?", "Help (Esc")
  editor.type_text("\r")
  expect becomes_true(1s, () => not shows(editor, "Help (Esc"))
  screen(editor)
}

// The map and the sidebar for each character in turn, with the cursor in the top left corner.
fn views_of_map(editor: HostProcess) -> List<Text> {
  if screen_after(editor, "").contains("pen down") { editor.type_text(" ") }
  var shown = screen_after(editor, up.repeat(9) + left.repeat(9))
  while not shown.contains("▸Soldier") { shown = screen_after(editor, "c") }
  List.filled_by(4, _ => screen_after(editor, "c").cut_text("brush:").0)
}

test "after a long run of keys, the saved file opens as the map on the screen" (seed: u64)
    with scenarios {
  var rng = random.new(seed)
  opened = file_for(random_marked_picture(edit rng, 7, 5, "RBAC"))
  keys = "{random_keys(edit rng, 50)}s{random_keys(edit rng, 50)}s"
  on_machine(() => {
    editor = start_on(opened)
    editor.type_text(keys)
    before_quitting = views_of_map(editor)
    expect exit_after(editor, "q") == 0
    expect views_of_map(start()) == before_quitting
  })
}

test "a long file name doesn't hide that the map is unsaved" with scenarios {
  on_machine(() => {
    editor = start_command("second-draft-of-the-lopsided-river-arena.json", has_terminal: true)
    press(editor, "w", "(unsaved)")
  })
}

test "the title says whether the map is unsaved, for any name and terminal" (
  letters: u8,
  more_columns: u8,
) with scenarios {
  on_machine(() => {
    editor = start_command("{"a".repeat(1 + letters % 200)}.json", has_terminal: true)
    editor.resize(50 + more_columns % 31, 24)
    press(editor, "", "Fairness")
    expect not shows(editor, "(unsaved)")
    press(editor, "w", "(unsaved)")
    press(editor, "s", "Saved")
    expect not shows(editor, "(unsaved)")
  })
}

test "quitting asks about unsaved changes" with scenarios {
  (keys, kept) = each(("y", "R#B"), ("n", "R.B"))
  on_machine(() => {
    editor = start_on_row()
    press(editor, "wq", "Save your changes?")
    press(editor, "\x1bp", "can't be in a wall")
    expect exit_after(editor, "q{keys}") == 0 and saved_file() == file_for(kept)
  })
}

test "two editors don't overwrite each other without asking" with scenarios {
  on_machine(() => {
    (first, second) = (start_on_row(), start())
    first.type_text("ws")
    second.type_text("ms")
    expect becomes_true(5s, () => shows(first, "Something else") or shows(second, "Something else"))
    (late, kept, replacement) = if shows(first, "Saved") {
      (second, "R#B", "R%B")
    } else {
      (first, "R%B", "R#B")
    }

    expect saved_file() == file_for(kept)
    press(late, "o", "Saved")
    expect saved_file() == file_for(replacement)
  })
}

test "Esc leaves someone else's change in the file, and my own unsaved" with scenarios {
  keys = each("s", "qy")
  on_machine(() => {
    editor = start_on_row()
    write_file("arena.json", file_for("R~B"))
    press(editor, "w{keys}", "Something else")
    press(editor, "\x1bq", "Save your changes?")
    expect exit_after(editor, "n") == 0 and saved_file() == file_for("R~B")
  })
}

test "work that someone else wrote over isn't given up without asking" with scenarios {
  uses_ctrl_c = each(false, true)
  on_machine(() => {
    editor = start_on_row()
    press(editor, "ws", "Saved")
    write_file("arena.json", file_for("R~B"))
    press(editor, "s", "Something else")
    if uses_ctrl_c {
      expect exit_after(editor, "\x03") == 130
      expect rescued_file() == walled_row_file()
    } else {
      press(editor, "\x1bq", "Save your changes?")
    }
  })
}

test "a save that fails says so, and doesn't quit" with scenarios {
  on_machine(() => {
    editor = start("{"missing/".repeat(8)}arena.json")
    press(editor, "wqy", "Not saved")
    expect shows(editor, "such file or folder")
    expect shows(editor, "(unsaved)") and editor.wait_for_exit(1s) is none
  })
}

test "Ctrl-C or a signal keeps unsaved work in a file of its own" with scenarios {
  uses_signal = each(false, true)
  on_machine(() => {
    write_file("unsaved-arena-1.json", "older work")
    editor = start_on_row()
    press(editor, "w", "(unsaved)")
    if uses_signal { editor.signal(:term) } else { editor.type_text("\x03") }
    expect editor.wait_for_exit(5s) == if uses_signal { 143 } else { 130 }
    expect read_file("unsaved-arena-2.json") == walled_row_file()
    expect saved_file() == row_file() and read_file("unsaved-arena-1.json") == "older work"
  })
}

test "a second Ctrl-C doesn't stop the copy of unsaved work from being made" with scenarios {
  on_machine(() => {
    editor = start_on_row()
    press(editor, "w", "(unsaved)")
    main_host().set_disk_fault(:slow(1s))
    editor.type_text("\x03")
    expect editor.wait_for_exit(500ms) is none
    editor.signal(:int)
    expect editor.wait_for_exit(60s) == 130
    expect rescued_file() == walled_row_file()
  })
}

type Interruption = ctrl_c | interrupt | terminate | hang_up | quit_signal

fn interrupt(editor: HostProcess, how: Interruption) {
  match how {
    :ctrl_c => editor.type_text("\x03")
    :interrupt => editor.signal(:int)
    :terminate => editor.signal(:term)
    :hang_up => editor.signal(:hup)
    :quit_signal => editor.signal(:quit)
  }
}

test "unsaved work is kept, however and whenever the editor is interrupted" (
  first: Interruption,
  later: List<(u8, Interruption)>,
) with scenarios {
  on_machine(() => {
    editor = start_on_row()
    press(editor, "w", "(unsaved)")
    main_host().set_disk_fault(:slow(1s))
    interrupt(editor, first)
    for (pause, how) in later {
      if editor.wait_for_exit(10ms * Int(pause)) is not none { break }
      interrupt(editor, how)
    }

    expect editor.wait_for_exit(60s) is not none
    expect rescued_file() == walled_row_file()
  })
}

// A stalled disk stands for anything that keeps the editor busy, since computing takes no time
// here.
test "work is kept, however long the editor is busy after an interruption" (
  how: Interruption,
  busy_seconds: u8,
) with scenarios {
  on_machine(() => {
    editor = start_on_row()
    press(editor, "w", "(unsaved)")
    main_host().set_disk_fault(:stalled("arena.json"))
    editor.type_text("s")
    expect editor.wait_for_exit(500ms) is none
    interrupt(editor, how)
    _ = editor.wait_for_exit(1s * Int(busy_seconds))
    main_host().set_disk_fault(:ok)
    expect editor.wait_for_exit(5s) is not none
    expect ["arena.json", "unsaved-arena-1.json"].any(name => read_file(name) == walled_row_file())
  })
}

test "unsaved work is printed if the disk is too full to keep it" with scenarios {
  on_machine(() => {
    editor = start_on_row()
    press(editor, "w", "(unsaved)")
    main_host().edit_disk(disk => disk.free_bytes = 0)
    expect exit_after(editor, "\x03") == 130
    expect editor.terminal_output().replace("\r", "").contains(walled_row_file())
    expect rescued_file() is none and saved_file() == row_file()
  })
}

test "a file that can't be read isn't taken for a new map" with scenarios {
  on_machine(() => {
    write_file("arena.json", row_file())
    main_host().edit_disk(disk => disk.denied = ["arena.json"])
    editor = start_command("arena.json", has_terminal: true)
    expect editor.wait_for_exit(1s) == 1 and editor.stderr().contains("arena.json")
  })
}

test "Ctrl-C with nothing unsaved leaves no file" with scenarios {
  on_machine(() => {
    expect exit_after(start(), "\x03") == 130
    expect rescued_file() is none and read_file("arena.json") is none
  })
}

test "it says why it can't start" with scenarios {
  (arguments, exit_code, reason) = each(
    ("arena.json", 1, "can't use the terminal"),
    ("notes.txt", 1, "isn't a valid map"),
    ("arena.json --width 9", 2, "only for a new map"),
    ("arena.json --width 1025 --height 1024", 2, "only for a new map"),
    ("new.json --height 0", 2, "--height"),
  )

  on_machine(() => {
    write_file("arena.json", row_file())
    write_file("notes.txt", "milk")
    outcome = run_command(arguments)
    expect outcome.exit_code == exit_code and outcome.stderr.contains(reason)
  })
}

const out_of_date = "The file's arrival times are out of date. Press s to save them."

// The river example with prize A renamed, in the table too.
fn rocket_file() -> Text { river_with(`"A"`, `"Rocket"`) }

// The river example with a pace changed, which leaves its table out of date.
fn quick_soldier_file() -> Text { river_with(`"ground":10`, `"ground":5`) }

// The example map up to its table, and that table's rows.
fn river_parts() -> (Text, List<Text>) {
  text = river_file()
  rows = text.lines().filter(line => line.contains(`"character":`))
  (text.cut_text(",\n  \"arrival_times\"").0, rows.map(row => "{row.trim_suffix(",")}"))
}

fn with_table(map: Str, rows: [Text]) -> Text { "{map},\"arrival_times\":[{rows.join(",")}]}" }

// Opens the file, and expects the title, the line under the map and `q` to agree on the answer.
fn opens_as_saved(file: Str) -> Bool {
  editor = start_on(file)
  is_saved = not shows(editor, "(unsaved)")
  expect shows(editor, out_of_date) == not is_saved
  if not is_saved { press(editor, "q", "Save your changes?") }
  expect exit_after(editor, if is_saved { "q" } else { "n" }) == 0
  expect saved_file() == file
  is_saved
}

test "a file whose times are out of date is unsaved, whatever is undone" with scenarios {
  on_machine(() => {
    editor = start_on(quick_soldier_file())
    expect shows(editor, "(unsaved)") and shows(editor, out_of_date)
    press(editor, "w", "12,9 wall")
    press(editor, "u", "12,9 water")
    expect shows(editor, "(unsaved)") and not shows(editor, out_of_date)
    press(editor, "q", "Save your changes?")
    expect exit_after(editor, "n") == 0 and saved_file() == quick_soldier_file()
  })
}

test "saving or Ctrl-C writes the times that were out of date" with scenarios {
  (keys, exit_code, written) =
    each(("qy", 0, "arena.json"), ("sq", 0, "arena.json"), ("\x03", 130, "unsaved-arena-1.json"))

  on_machine(() => {
    expect exit_after(start_on(quick_soldier_file()), keys) == exit_code
    file = read_file(written) else panic("nothing was written")
    expect file.contains(`{"character":"Soldier","prize":"A","red":85,"blue":67}`)
      and file.contains(`{"character":"Soldier","prize":"B","red":34,"blue":97}`)
      and file.contains(`{"character":"Soldier","prize":"C","red":90,"blue":93}`)
    expect written == "arena.json" or saved_file() == quick_soldier_file()
    expect opens_as_saved(file)
  })
}

test "the order of the table's rows and the file's layout don't matter" with scenarios {
  (map, rows) = river_parts()
  on_machine(() => {
    expect rows.size == 12 and opens_as_saved(with_table(map.replace("\n", ""), rows.reversed()))
  })
}

test "a table that's missing, or has a row that's repeated or wrong, is unsaved" with scenarios {
  (map, rows) = river_parts()
  file = each(
    "{map}}",
    with_table(map, [rows[0]] + rows),
    river_with("537", "null"),
    river_with(`"name":"A"`, `"name":"Gold"`),
  )

  on_machine(() => { expect not opens_as_saved(file) })
}

test "a map with no prizes needs no table" with scenarios {
  lines = river_parts().0.lines().map(line => "{line}")
  map = lines.filter(line => not (line.contains(`"name"`) and line.contains(`"x"`))).join("\n")
  on_machine(() => { expect opens_as_saved("{map}}") })
}

data TableRow { character: Text, prize: Text, red: Int?, blue: Int? }

TableRow is Json { writes_null = true }

fn model_table(picture: Str) -> List<TableRow> {
  var rows = List<TableRow>()
  for character in sketch(picture).characters {
    red = model_team_times(picture, character, 'R')
    blue = model_team_times(picture, character, 'B')
    for prize in sketch(picture).prizes() {
      at = (prize.cell.x, prize.cell.y)
      rows.push(TableRow {
        character: character.name,
        prize: prize.name,
        red: red.get(at),
        blue: blue.get(at),
      })
    }
  }

  rows
}

// Any of these may leave the table right, as swapping a tie's times does.
fn tamper(edit rng: random.Rng, edit rows: List<TableRow>) {
  at = rng.below(rows.size)
  other = copy rows[rng.below(rows.size)]
  match rng.below(9) {
    0 => _ = rows.remove(at)
    1 => rows.push(other)
    2 => rows[at] = other
    3 => rows[at].red = other.red
    4 => rows[at].blue = if rows[at].blue is some(ticks) { ticks + 1 } else { 0 }
    5 => rows[at] = TableRow { ..rows[at], red: rows[at].blue, blue: rows[at].red }
    6 => rows[at].prize = other.prize
    7 => rows[at].character = other.character
    else => rows.push(TableRow { ..other, prize: "Z" })
  }
}

test "a file opens as saved just when its table has a slow model's rows, once each" (seed: u64)
    with scenarios {
  var rng = random.new(seed)
  picture = random_marked_picture(edit rng, 5, 4, "RBAC")
  right = model_table(picture)
  var rows = copy right
  for _ in 0..rng.below(3) { tamper(edit rng, edit rows) }
  rng.shuffle(edit rows)
  is_right = rows.size == right.size and right.all(row => rows.count(each => each == row) == 1)
  map = file_for(picture).cut_text(",\n  \"arrival_times\"").0
  file = with_table(map, rows.map(row => json.encode(row)))
  on_machine(() => { expect opens_as_saved(file) == is_right })
}

test "a new map of over 1,048,576 cells is refused, with the limit" with scenarios {
  size = each(
    "--width 1025 --height 1024",
    "--width 65535 --height 17",
    "--width 65535 --height 65535",
    "--width 65535",
    "--height 65535",
  )
  on_machine(() => {
    outcome = run_command("arena.json {size}")
    expect outcome.exit_code == 2 and outcome.stderr.contains("1,048,576")
    expect read_file("arena.json") is none
  })
}

test "the help gives the limit on a new map's size" with scenarios {
  on_machine(() => {
    expect run_command("--help").stdout.contains("1,048,576 cells at most")
  })
}

test "while fixes are listed, s and q do nothing, and after Esc there's nothing to save"
    with scenarios {
  on_machine(() => {
    editor = start_on_river()
    opened = screen(editor)
    press(editor, "fsq", "Move B from 6,5 to 10,5")
    write_file("arena.json", "someone else's")
    press(editor, "sq{down}", "▸ 38.1")
    expect not shows(editor, "(unsaved)")
    press(editor, "\x1b", "12,9 water")
    expect screen(editor) == opened
    press(editor, "u", "Nothing to undo.")
    expect exit_after(editor, "q") == 0 and saved_file() == "someone else's"
  })
}

test "a fix that's taken is saved" with scenarios {
  on_machine(() => {
    editor = start_on(file_for("R.A...B"))
    press(editor, "f", "(preview) arena.json")
    press(editor, "\r", "(unsaved)")
    expect exit_after(editor, "sq") == 0 and saved_file() == file_for("R..A..B")
  })
}

test "Ctrl-C in a preview of the river example rescues my wall and no fix" with scenarios {
  has_wall = each(true, false)
  var walled = river_map()
  walled.paint(cell(12, 9), :wall)
  on_machine(() => {
    editor = start_on_river()
    press(editor, if has_wall { "wf" } else { "f" }, "(preview)")
    expect exit_after(editor, "\x03") == 130 and saved_file() == river_file()
    expect rescued_file() == if has_wall { some(map_file.encode(Survey.of(walled))) } else { none }
  })
}

test "any interruption, while looking or choosing, rescues my map and no fix" with scenarios {
  (how, is_choosing) = (each(Interruption.all), each(false, true))
  walls = " {"#".repeat(16)}".repeat(if is_choosing { 0 } else { 100 })
  on_machine(() => {
    editor = start_on(file_for("R.A............B{walls}"))
    editor.type_text("{up.repeat(100)}mf")
    shown = if is_choosing { "(preview)" } else { "fixes: paint" }
    while not shows(editor, shown) { expect editor.wait_for_exit(10ms) is none }
    interrupt(editor, how)
    expect editor.wait_for_exit(100ms) is not none
    expect rescued_file() == file_for("R.A.....%......B{walls}")
  })
}

const loaded = "Loaded from the file."
const asks_to_load = "Loading would lose your unsaved changes"

fn start_on(file: Str) -> HostProcess {
  write_file("arena.json", file)
  start()
}

fn start_on_river() -> HostProcess { start_on(river_file()) }

// The cursor begins on the middle cell, so `w` makes the first of these into the second.
fn row_file() -> Text { file_for("R.B") }
fn walled_row_file() -> Text { file_for("R#B") }

fn start_on_row() -> HostProcess { start_on(row_file()) }

fn shows(editor: HostProcess, text: Str) -> Bool { screen(editor).contains(text) }

fn rescued_file() -> Text? { read_file("unsaved-arena-1.json") }

fn saved_file() -> Text { read_file("arena.json") else panic("there's no file") }

test "l shows a prize that's been renamed in the file" with scenarios {
  on_machine(() => {
    editor = start_on_river()
    write_file("arena.json", rocket_file())
    press(editor, "l", "Rocket   170   122")
    expect line_under_map(screen(editor)) == loaded and not shows(editor, "(unsaved)")
    expect exit_after(editor, "q") == 0
  })
}

test "a table that's out of date is loaded as it's opened, and s mends it" with scenarios {
  on_machine(() => {
    editor = start_on_river()
    write_file("arena.json", river_with(`"water":30`, `"water":15`))
    press(editor, "l", "Imbalance    60.5")
    expect shows(editor, " C     168   138") and shows(editor, "(unsaved)")
    expect line_under_map(screen(editor)) == out_of_date
    press(editor, "s", "Saved")
    expect saved_file().contains(`{"character":"Soldier","prize":"C","red":168,"blue":138}`)
  })
}

test "l keeps my character, cell and brush, and lifts the pen" with scenarios {
  on_machine(() => {
    editor = start_on_river()
    press(editor, "ccm s", "Saved")
    var (arena, _) = map_file.decode(saved_file())
    arena.characters = [copy arena.characters[2], copy arena.characters[0]]
    write_file("arena.json", map_file.encode(Survey.of(arena)))
    press(editor, "l", loaded)
    expect screen(editor).lines()[1].contains("▸Tank") and not shows(editor, "Scout")
    expect shows(editor, "Imbalance    40.1") and shows(editor, " C     273   537")
    press(editor, "x", "12,9 mud")
    expect shows(editor, "brush: mud, pen up")
    expect_after(editor, "u", [" Scout", "▸Tank", "\n12,9 mud", "brush: mud, pen up"])
  })
}

test "l takes a smaller map with another cast, and f finds that map's fixes" with scenarios {
  arena = sketch("R.A...B", river_cast(["Soldier"]))
  on_machine(() => {
    editor = start_on_river()
    press(editor, "C", "▸Diver")
    write_file("arena.json", map_file.encode(Survey.of(arena)))
    press(editor, "l", loaded)
    expect shows(editor, "▸Soldier") and shows(editor, "Imbalance    30.3")
    expect_after(editor, "", ["\n6,0 ground"])
    press(editor, "f", "▸  0.0  Move A from 2,0 to 3,0")
  })
}

test "a file that's cut off isn't loaded, and leaves my map, undo and redo" with scenarios {
  on_machine(() => {
    editor = start_on_river()
    press(editor, "ms", "Saved")
    half = copy saved_file().first_bytes(saved_file().size / 2)
    write_file("arena.json", half)
    press(editor, "l", "\nNot loaded: ")
    expect shows(editor, "Imbalance    58.7") and saved_file() == half
    press(editor, "u", "Imbalance    59.0")
    press(editor, "l", "\nNot loaded: ")
    press(editor, "U", "Imbalance    58.7")
  })
}

test "a file that's missing isn't loaded as a new map" with scenarios {
  on_machine(() => {
    editor = start_on_river()
    delete_file()
    press(editor, "l", "Not loaded: ")
    expect line_under_map(screen(editor)) == `Not loaded: "arena.json": no such file or folder`
    expect shows(editor, "Imbalance    59.0") and read_file("arena.json") is none
  })
}

test "a save still warns about a change that came after the load" with scenarios {
  on_machine(() => {
    editor = start_on_river()
    write_file("arena.json", rocket_file())
    press(editor, "l", loaded)
    write_file("arena.json", river_with(`"A"`, `"Armor"`))
    press(editor, "ws", "Something else has changed the file")
    press(editor, "\x1b", "12,9 wall")
    expect not screen_after(editor, "").contains("Something else")
    expect saved_file() == river_with(`"A"`, `"Armor"`)
  })
}

test "l does nothing while I'm looking for a fix or choosing one" with scenarios {
  on_machine(() => {
    editor = start_on_river()
    write_file("arena.json", rocket_file())
    press(editor, "fl", "▸ 37.3")
    press(editor, "l{down}", "▸ 38.1")
    press(editor, "\x1b", "12,9 water")
    expect shows(editor, " A     170   122") and not shows(editor, "Rocket")
    press(editor, "l", "Rocket   170   122")
  })
}

test "l asks before it loses my changes, and Esc keeps them, with undo and redo" with scenarios {
  on_machine(() => {
    editor = start_on_river()
    editing = screen_after(editor, "m wu")
    write_file("arena.json", rocket_file())
    press(editor, "l", asks_to_load)
    expect shows(editor, "d discard and load") and shows(editor, "keep them")
    expect screen_after(editor, "lynoswq\r\x1b") == editing
    press(editor, "U", "12,9 wall")
    press(editor, "uu", "12,9 water")
    press(editor, "s", "Something else")
  })
}

test "d discards my changes, and loads the file as it is by then" with scenarios {
  on_machine(() => {
    editor = start_on_river()
    press(editor, "wl", asks_to_load)
    write_file("arena.json", "")
    press(editor, "d", "Not loaded: ")
    expect_after(editor, "", ["12,9 wall"])
    write_file("arena.json", rocket_file())
    press(editor, "ld", loaded)
    expect shows(editor, "Rocket")
    expect_after(editor, "", ["12,9 water"])
    expect exit_after(editor, "q") == 0
  })
}

test "l doesn't ask when I have no work to lose" with scenarios {
  (opened, keys) = each(
    (quick_soldier_file(), ""),
    (quick_soldier_file(), "wu"),
    (river_file(), "wu"),
    (river_file(), "ws"),
  )

  on_machine(() => {
    editor = start_on(opened)
    _ = screen_after(editor, keys)
    write_file("arena.json", rocket_file())
    press(editor, "l", loaded)
    press(editor, "U", "Nothing to redo.")
    expect exit_after(editor, "q") == 0
  })
}

test "of two editors, one that loads the other's save can save over it" with scenarios {
  on_machine(() => {
    (first, second) = (start("arena.json --width 3 --height 1"), start())
    press(first, "rs", "Saved")
    press(second, "l", loaded)
    press(first, "{left}b", "(unsaved)")
    press(second, "{left}{left}bs", "Saved")
    press(first, "l", loaded)  // Both made the same change, so there's none to lose.
    expect exit_after(first, "q") == 0 and saved_file() == file_for("BR.")
  })
}

test "a load during another editor's save gets one whole map, and guards the other" with scenarios {
  pause = each(0..8)
  on_machine(() => {
    (saver, loader) = (start_on_row(), start())
    main_host().set_disk_fault(:slow(10ms))
    saver.type_text("ms")
    _ = saver.wait_for_exit(30ms * pause)
    press(loader, "l", loaded)
    press(saver, "", "Saved")
    has_mud = shows(loader, "░")
    press(loader, "as", if has_mud { "Saved" } else { "Something else" })
    expect saved_file() == file_for(if has_mud { "R~B" } else { "R%B" })
  })
}

test "l asks about work that a save found written over, even after a failed load" with scenarios {
  on_machine(() => {
    editor = start_on_row()
    press(editor, "ws", "Saved")
    write_file("arena.json", "milk")
    press(editor, "s", "Something else")
    press(editor, "\x1bl", "Not loaded: ")
    write_file("arena.json", file_for("R~B"))
    press(editor, "l", asks_to_load)
    expect exit_after(editor, "\x03") == 130 and rescued_file() == walled_row_file()
  })
}

type Damage = missing | denied | empty | invalid

// Returns the reason that a load should give.
fn damage_file(damage: Damage) -> Str {
  match damage {
    :missing => delete_file()
    :denied => main_host().edit_disk(disk => disk.denied = ["arena.json"])
    :empty => write_file("arena.json", "")
    :invalid => write_file("arena.json", row_file().replace("...", "..#"))
  }

  match damage {
    :missing => "no such file"
    :denied => "denied"
    :empty => "must be JSON, but is empty"
    :invalid => "at 2,0: a start or a prize can't be in a wall"
  }
}

test "a load that fails says why, changes nothing else, and can be tried again" with scenarios {
  damage = each(Damage.all)
  on_machine(() => {
    editor = start_on_row()
    editing = screen_after(editor, "cm s")
    reason = damage_file(damage)
    press(editor, "l", "\nNot loaded: ")
    expect line_under_map(screen(editor)).contains(reason) and shows(editor, "(unsaved)")
    expect screen_after(editor, "").lines()[1..] == editing.lines()[1..]

    main_host().edit_disk(disk => disk.denied = [])
    write_file("arena.json", file_for("R~B"))
    press(editor, "l", loaded)
    expect shows(editor, "≈") and exit_after(editor, "q") == 0
  })
}

test "after a load fails, the only good copy of my map isn't given up" with scenarios {
  (damage, uses_ctrl_c) = (each(Damage.all), each(false, true))
  on_machine(() => {
    editor = start_on_row()
    press(editor, "ws", "Saved")
    _ = damage_file(damage)
    press(editor, "l", "Not loaded: ")
    if uses_ctrl_c {
      expect exit_after(editor, "\x03") == 130
      expect rescued_file() == walled_row_file()
    } else {
      press(editor, "q", "Save your changes?")
    }
  })
}

test "l does nothing while a dialog is open" with scenarios {
  (key, title) = each(("?", "Help (Esc"), ("e", "ticks for a step"), ("q", "Save your changes?"))
  on_machine(() => {
    editor = start_on(quick_soldier_file())
    write_file("arena.json", rocket_file())
    press(editor, key, title)
    expect not screen_after(editor, "l\x1b").contains("Rocket")
  })
}

test "after any keys, a load shows just what opening the file does" (seed: u64) with scenarios {
  var rng = random.new(seed)
  files = List.filled_by(2, _ => {
    file_for(random_marked_picture(edit rng, 1 + rng.below(9), 1 + rng.below(9), "RBAC"))
  })

  later = if rng.below(2) == 0 { copy files[1] } else { files[1].replace(":10,", ":7,") }
  keys = random_keys(edit rng, 40)
  on_machine(() => {
    editor = start_on(files[0])
    _ = screen_after(editor, keys)
    write_file("arena.json", later)
    expect_after(editor, "ld", ["pen up"])  // `d` does nothing unless it has asked.
    expect views_of_map(editor) == views_of_map(start()) and saved_file() == later
  })
}

// Types the keys, and expects the screen to have all of the texts once it has dealt with them.
fn expect_after(editor: HostProcess, keys: Str, texts: [Str]) {
  shown = screen_after(editor, keys)
  for text in texts { expect shown.contains(text) }
}

fn delete_file() {
  main_host().edit_disk(disk => { _ = disk.files.swap_remove("arena.json") })
}

test "u brings back saved work that a load replaced, with its earlier steps" with scenarios {
  on_machine(() => {
    editor = start_on_river()
    expect_after(editor, "ws", ["Imbalance    57.8"])
    write_file("arena.json", rocket_file())
    expect_after(editor, "l", ["│ Rocket ", "Imbalance    59.0"])
    expect_after(editor, "u", ["│ A ", "12,9 wall", "Imbalance    57.8", "(unsaved)"])
    press(editor, "q", "Save your changes?")
    expect_after(editor, "\x1bu", ["│ A ", "Imbalance    59.0"])
    expect_after(editor, "UU", ["│ Rocket "])
    expect not shows(editor, "(unsaved)")
  })
}

test "a load is undone after one that failed or on d, and the same map is no step" with scenarios {
  on_machine(() => {
    editor = start_on_river()
    press(editor, "ws", "Saved")
    delete_file()
    press(editor, "l", "Not loaded: ")
    write_file("arena.json", river_file())
    expect_after(editor, "l", ["Imbalance    59.0"])
    expect_after(editor, "u", ["Imbalance    57.8"])
    press(editor, "s", "Saved")
    expect map_file.decode(saved_file()).0.terrain.at(cell(12, 9)) == :wall

    press(editor, "ul", asks_to_load)
    expect_after(editor, "d", ["Imbalance    57.8"])
    expect_after(editor, "u", ["Imbalance    59.0"])
    write_file("arena.json", river_file())
    press(editor, "l", loaded)
    expect_after(editor, "U", ["Imbalance    57.8"])
  })
}

test "undo and redo keep my place across a load of another size and cast" with scenarios {
  row = sketch("R.A...B", river_cast(["Soldier"]))
  on_machine(() => {
    editor = start_on_river()
    press(editor, "C", "▸Diver")
    write_file("arena.json", map_file.encode(Survey.of(row)))
    expect_after(editor, "l", ["Imbalance    30.3"])
    expect_after(editor, "u", ["Imbalance    59.0", "\n6,0 ground", "▸Soldier"])
    expect_after(editor, "{shift_right.repeat(2)}{left.repeat(4)}{down.repeat(9)}cc", [
      "\n12,9 water", "▸Tank",
    ])
    delete_file()
    expect_after(editor, "U", ["Imbalance    30.3", "\n6,0 ground", "▸Soldier"])
  })
}

// The example map, with one more character at the end of the list.
fn river_with_character(fields: Str) -> Text {
  river_with(`"water":5}`, "\"water\":5},\{{fields}}")
}

test "a character with no water field is refused, on l and on opening" with scenarios {
  medic = `"name":"Medic","ground":9,"mud":18`
  reason = `"characters[4].water": is needed`
  on_machine(() => {
    editor = start_on_river()
    write_file("arena.json", river_with_character(medic))
    press(editor, "l", "\nNot loaded: {reason}")
    expect_after(editor, "C", ["▸Diver"])
    outcome = run_command("arena.json")
    expect outcome.exit_code == 1 and outcome.stderr.contains(reason)
    expect saved_file() == river_with_character(medic)

    write_file("arena.json", river_with_character("{medic},\"water\":null"))
    press(editor, "l", " Medic ")
    expect shows(start(), " Medic ")
  })
}

const not_valid = "fair-arena: that file isn't a valid map: "

test "opening a file with a pace of 0 gives the reason plainly" with scenarios {
  on_machine(() => {
    write_file("arena.json", river_with(`"ground":10`, `"ground":0`))
    outcome = run_command("arena.json")
    expect outcome.exit_code == 1
    expect outcome.stderr == "{not_valid}\"characters[0].ground\": must be 1 to 65535\n"
  })
}

test "opening gives the reason that l shows, and none of the file's control characters"
    with scenarios {
  (from, to) = each(
    (`"x":2,`, `"x":200,`),
    (`"mud":20,`, ""),
    (`"water"`, `"watr"`),
    (`"water"`, `"a \"b\" \\ é"`),
    (`"water"`, `"\u001b[2J\u0007\r\n\u009b\u202e"`),
    (`"red",`, `"\u001b[2J",`),
    (`"starts"`, "\"\x1b[2J\""),
    ("~~~", `\u001b[J`),
  )

  on_machine(() => {
    editor = start_on_river()
    write_file("arena.json", river_with(from, to))
    message = run_command("arena.json").stderr.trim_suffix("\n")
    expect message.starts_with(not_valid)
    expect not message.char_list().any(char => char.is_unsafe_to_print())
    press(editor, "l", "\nNot loaded: ")
    shown = screen(editor).cut_text("\nNot loaded: ").1 else panic("it was just shown")
    expect shown.cut_text("\nground wall").0.words().list()
      == message[not_valid.size..].words().list()
  })
}
