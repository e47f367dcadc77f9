// Starting the editor: its options, files that it refuses, and files whose table is out of date.
import json { Json }
import random
import server/scenarios { main_host, read_file, run_command, start_command, write_file }
import ../main { on_machine }
import ../map_file
import ../model { model_team_times }
import ../river { river_cast, river_file, river_with }
import ../sketch { random_marked_picture, sketch }
import ../survey { Survey }
import ./files { file_for, quick_soldier_file, river_with_character, row_file, saved_file }
import ./terminal {
  exit_after, expect_after, out_of_date, press, screen, shows, start, start_on, start_on_river,
}

with scenarios

const not_valid = "fair-arena: that file isn't a valid map: "

// A saved file, up to its table.
fn map_part(file: Str) -> Text { file.cut_text(",\n  \"arrival_times\"").0 }

// The example map up to its table, and that table's rows.
fn river_parts() -> (Text, List<Text>) {
  text = river_file()
  rows = text.lines().filter(line => line.contains(`"character":`))
  (map_part(text), rows.map(row => "{row.trim_suffix(",")}"))
}

fn with_table(map: Str, rows: [Text]) -> Text { "{map},\"arrival_times\":[{rows.join(",")}]}" }

// Opens the file, and expects the title, the line under the map and `q` to agree on the answer.
fn opens_as_saved(file: Str) -> Bool {
  editor = start_on(file)
  is_saved = not shows(editor, "(unsaved)")
  expect shows(editor, out_of_date) == not is_saved
  if not is_saved { press(editor, "q", "Save your changes?") }
  expect exit_after(editor, if is_saved { "q" } else { "n" }) == 0
  expect saved_file() == file
  is_saved
}

test "it says why it can't start" {
  (arguments, exit_code, reason) = each(
    ("arena.json", 1, "can't use the terminal"),
    ("notes.txt", 1, "isn't a valid map"),
    ("arena.json --width 9", 2, "only for a new map"),
    ("arena.json --width 1025 --height 1024", 2, "only for a new map"),
    ("new.json --height 0", 2, "--height"),
  )

  on_machine(() => {
    write_file("arena.json", row_file())
    write_file("notes.txt", "milk")
    outcome = run_command(arguments)
    expect outcome.exit_code == exit_code and outcome.stderr.contains(reason)
  })
}

test "a new map of over 1,048,576 cells is refused, with the limit" {
  size = each(
    "--width 1025 --height 1024",
    "--width 65535 --height 17",
    "--width 65535 --height 65535",
    "--width 65535",
    "--height 65535",
  )
  on_machine(() => {
    outcome = run_command("arena.json {size}")
    expect outcome.exit_code == 2 and outcome.stderr.contains("1,048,576")
    expect read_file("arena.json") is none
  })
}

test "the help gives the limit on a new map's size" {
  on_machine(() => {
    expect run_command("--help").stdout.contains("1,048,576 cells at most")
  })
}

test "a file that can't be read isn't taken for a new map" {
  on_machine(() => {
    write_file("arena.json", row_file())
    main_host().edit_disk(disk => disk.denied = ["arena.json"])
    editor = start_command("arena.json", has_terminal: true)
    expect editor.wait_for_exit(1s) == 1 and editor.stderr().contains("arena.json")
  })
}

test "a character with no water field is refused, on l and on opening" {
  medic = `"name":"Medic","ground":9,"mud":18`
  reason = `"characters[4].water": is needed`
  on_machine(() => {
    editor = start_on_river()
    write_file("arena.json", river_with_character(medic))
    press(editor, "l", "\nNot loaded: {reason}")
    expect_after(editor, "C", ["▸Diver"])
    outcome = run_command("arena.json")
    expect outcome.exit_code == 1 and outcome.stderr.contains(reason)
    expect saved_file() == river_with_character(medic)

    write_file("arena.json", river_with_character("{medic},\"water\":null"))
    press(editor, "l", " Medic ")
    expect shows(start(), " Medic ")
  })
}

test "opening a file with a pace of 0 gives the reason plainly" {
  on_machine(() => {
    write_file("arena.json", river_with(`"ground":10`, `"ground":0`))
    outcome = run_command("arena.json")
    expect outcome.exit_code == 1
    expect outcome.stderr == "{not_valid}\"characters[0].ground\": must be 1 to 65535\n"
  })
}

test "opening gives the reason that l shows, and none of the file's control characters" {
  (from, to) = each(
    (`"x":2,`, `"x":200,`),
    (`"mud":20,`, ""),
    (`"water"`, `"watr"`),
    (`"water"`, `"a \"b\" \\ é"`),
    (`"water"`, `"\u001b[2J\u0007\r\n\u009b\u202e"`),
    (`"red",`, `"\u001b[2J",`),
    (`"starts"`, "\"\x1b[2J\""),
    ("~~~", `\u001b[J`),
  )

  on_machine(() => {
    editor = start_on_river()
    write_file("arena.json", river_with(from, to))
    message = run_command("arena.json").stderr.trim_suffix("\n")
    expect message.starts_with(not_valid)
    expect not message.char_list().any(char => char.is_unsafe_to_print())
    press(editor, "l", "\nNot loaded: ")
    shown = screen(editor).cut_text("\nNot loaded: ").1 else panic("it was just shown")
    expect shown.cut_text("\nground wall").0.words().list()
      == message[not_valid.size..].words().list()
  })
}

test "a file whose times are out of date is unsaved, whatever is undone" {
  on_machine(() => {
    editor = start_on(quick_soldier_file())
    expect shows(editor, "(unsaved)") and shows(editor, out_of_date)
    press(editor, "w", "12,9 wall")
    press(editor, "u", "12,9 water")
    expect shows(editor, "(unsaved)") and not shows(editor, out_of_date)
    press(editor, "q", "Save your changes?")
    expect exit_after(editor, "n") == 0 and saved_file() == quick_soldier_file()
  })
}

test "saving or Ctrl-C writes the times that were out of date" {
  (keys, exit_code, written) =
    each(("qy", 0, "arena.json"), ("sq", 0, "arena.json"), ("\x03", 130, "unsaved-arena-1.json"))

  on_machine(() => {
    expect exit_after(start_on(quick_soldier_file()), keys) == exit_code
    file = read_file(written) else panic("nothing was written")
    expect file.contains(`{"character":"Soldier","prize":"A","red":85,"blue":67}`)
      and file.contains(`{"character":"Soldier","prize":"B","red":34,"blue":97}`)
      and file.contains(`{"character":"Soldier","prize":"C","red":90,"blue":93}`)
    expect written == "arena.json" or saved_file() == quick_soldier_file()
    expect opens_as_saved(file)
  })
}

test "the order of the table's rows and the file's layout don't matter" {
  (map, rows) = river_parts()
  on_machine(() => {
    expect rows.size == 12 and opens_as_saved(with_table(map.replace("\n", ""), rows.reversed()))
  })
}

test "a table that's missing, or has a row that's repeated or wrong, is unsaved" {
  (map, rows) = river_parts()
  file = each(
    "{map}}",
    with_table(map, [rows[0]] + rows),
    river_with("537", "null"),
    river_with(`"name":"A"`, `"name":"Gold"`),
  )

  on_machine(() => { expect not opens_as_saved(file) })
}

test "a time that's left out of a row is read as never" {
  map = map_part(map_file.encode(Survey.of(sketch("RA#B", river_cast(["Soldier"])))))
  on_machine(() => {
    expect opens_as_saved(with_table(map, [`{"character":"Soldier","prize":"A","red":10}`]))
    expect shows(start(), " A      10 never  Red only")
    expect not opens_as_saved(with_table(map, [`{"character":"Soldier","prize":"A","blue":null}`]))
  })
}

test "a map with no prizes needs no table" {
  lines = river_parts().0.lines().map(line => "{line}")
  map = lines.filter(line => not (line.contains(`"name"`) and line.contains(`"x"`))).join("\n")
  on_machine(() => { expect opens_as_saved("{map}}") })
}

data TableRow { character: Text, prize: Text, red: Int?, blue: Int? }

TableRow is Json { writes_null = true }

fn model_table(picture: Str) -> List<TableRow> {
  var rows = List<TableRow>()
  for character in sketch(picture).characters {
    red = model_team_times(picture, character, 'R')
    blue = model_team_times(picture, character, 'B')
    for prize in sketch(picture).prizes() {
      at = (prize.cell.x, prize.cell.y)
      rows.push(TableRow {
        character: character.name,
        prize: prize.name,
        red: red.get(at),
        blue: blue.get(at),
      })
    }
  }

  rows
}

// Any of these may leave the table right, as swapping a tie's times does.
fn tamper(edit rng: random.Rng, edit rows: List<TableRow>) {
  at = rng.below(rows.size)
  other = copy rows[rng.below(rows.size)]
  match rng.below(9) {
    0 => _ = rows.remove(at)
    1 => rows.push(other)
    2 => rows[at] = other
    3 => rows[at].red = other.red
    4 => rows[at].blue = if rows[at].blue is some(ticks) { ticks + 1 } else { 0 }
    5 => rows[at] = TableRow { ..rows[at], red: rows[at].blue, blue: rows[at].red }
    6 => rows[at].prize = other.prize
    7 => rows[at].character = other.character
    else => rows.push(TableRow { ..other, prize: "Z" })
  }
}

test "a file opens as saved just when its table has a slow model's rows, once each" (seed: u64) {
  var rng = random.new(seed)
  picture = random_marked_picture(edit rng, 5, 4, "RBAC")
  right = model_table(picture)
  var rows = copy right
  for _ in 0..rng.below(3) { tamper(edit rng, edit rows) }
  rng.shuffle(edit rows)
  is_right = rows.size == right.size and right.all(row => rows.count(each => each == row) == 1)
  map = map_part(file_for(picture))
  file = with_table(map, rows.map(row => json.encode(row)))
  on_machine(() => { expect opens_as_saved(file) == is_right })
}
