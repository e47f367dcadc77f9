// The whole view, from `f` onward.
import random
import ./arena { Arena }
import ./driver { Editor, line_under_map }
import ./keys { down, left, random_keys, shift_right, up }
import ./map_file
import ./movement { Character }
import ./river { river_cast, river_map }
import ./sketch { cell, sketch }

// What the cursor's cell shows, if it's in view.
fn Editor.under_cursor(edit self) -> Text { ui.highlighted_text(@frame()).trim() }

// Lets the search go on for a moment.
fn Editor.wait(edit self) -> Text {
  @session.advance(search_period)
  @press("")
}

// Presses `f`, and waits for the search to end.
fn Editor.find(edit self) -> Text {
  var screen = @press("f")
  while screen.contains("Looking for fixes") { screen = @wait() }
  screen
}

const soldier_alone = river_cast(["Soldier"])

// The rows of the list, without the pointer, the padding and the hints.
fn listed(screen: Str) -> List<Text> {
  rows = screen.lines().filter(line => line.contains("  Move ") or line.contains("  Paint "))
  rows.map(row => row.replace("▸", " ").trim().split_text("  ").list()[..2].join(" "))
}

test "the river example's fixes are listed and previewed, and Esc puts everything back" {
  var editor = Editor(river_map())
  opened = editor.press("")
  first = editor.find()
  expect listed(first) == [
    "37.3 Move B from 6,5 to 10,5",
    "38.1 Move Blue start from 21,16 to 23,13",
    "48.5 Paint water at 6,3",
  ]

  expect first.contains("(preview) arena.json") and first.contains("▸ 37.3")
  expect first.contains("Imbalance    37.3") and first.contains("▸Soldier      Blue ahead")
  expect first.contains("Ground       Blue +5.9%") and first.contains("Prizes       Red +1.0%")
  expect not first.contains("Stopped early") and editor.press(up) == first

  second = editor.press(down)
  expect second.contains("▸ 38.1") and second.contains("▸Soldier      split")
  expect second.contains("Ground       Blue +5.4%") and second.contains("Prizes       Red +6.7%")
  expect editor.under_cursor() == "B⚑" and editor.press("wc") == second
  expect editor.press(down.repeat(3)).contains("▸ 48.5") and editor.press(up) == second
  expect editor.press("\x1b") == opened and editor.press("u").contains("Nothing to undo.")
}

test "seven fixes even the river example, and seven undos take them back" {
  set_time_limit(120s)
  var editor = Editor(river_map())
  for fix in [
    "37.3 Move B from 6,5 to 10,5",
    "16.4 Move Red start from 2,1 to 0,4",
    "6.3 Move Blue start from 21,16 to 23,12",
    "3.3 Paint water at 11,15",
    "1.6 Paint wall at 5,5",
    "0.5 Paint wall at 7,11",
    "0.0 Paint wall at 9,3",
  ] {
    expect listed(editor.find())[0] == fix
    expect editor.press("\r").contains("Imbalance    {fix.cut(' ').0} ")
  }

  screen = editor.find()
  expect screen.count(" even  ") == 4 and screen.contains("Already even for everyone.")
  file = map_file.encode(editor.app.survey.value)
  expect file.contains(`{"character":"Soldier","prize":"A","red":186,"blue":88}`)
    and file.contains(`{"character":"Soldier","prize":"B","red":112,"blue":154}`)
    and file.contains(`{"character":"Soldier","prize":"C","red":138,"blue":176}`)
  expect editor.press("uuuuuuu").contains("Imbalance    59.0")
  expect editor.app.survey.arena == river_map()
}

test "fixes are listed by least imbalance" {
  var editor = Editor(sketch("R.A...B", soldier_alone))
  expect editor.press("").contains("Imbalance    30.3")
  expect listed(editor.find()) == [
    "0.0 Move A from 2,0 to 3,0",
    "22.4 Paint mud at 1,0",
    "25.5 Move Blue start from 6,0 to 4,0",
  ]
}

test "ties are settled in order, and a wall that cuts a cell off isn't offered" {
  (name, paint) = each(("Soldier", "0.0 Paint water at 3,0"), ("Tank", "8.1 Paint mud at 3,0"))
  var editor = Editor(sketch("..R.....B", river_cast([name])))
  expect editor.press("").contains("Imbalance    19.2")
  expect listed(editor.find()) == ["0.0 Move Red start from 2,0 to 0,0", paint]
}

test "a prize is only moved if that narrows its gap for the selected character" {
  var editor = Editor(sketch("R...A~B", river_cast(["Soldier", "Diver"])))
  expect editor.press("").contains("Imbalance    81.3")
  expect listed(editor.find()) == ["50.6 Paint mud at 5,0"]
  _ = editor.press("\x1bc")
  expect listed(editor.find()) == ["50.6 Paint mud at 5,0", "66.4 Move A from 4,0 to 3,0"]
}

test "no fix moves a prize that neither team reaches with the selected character" {
  var editor = Editor(sketch("R...B~A", river_cast(["Tank", "Diver"])))
  expect editor.press("").contains("▸Tank")
  expect not listed(editor.find()).any(row => row.contains("Move A"))
  _ = editor.press("\x1bc")
  expect listed(editor.find()).any(row => row.contains("Move A from 6,0 to 2,0"))
}

test "with nothing to offer it says why, and goes back to editing" {
  (picture, reason) = each(
    ("...", "Place a start for each team first."),
    ("R.A", "Place a start for each team first."),
    ("B.A", "Place a start for each team first."),
    ("RAB", "Already even for everyone."),
    ("RBA", "No single change helps."),
  )

  var editor = Editor(sketch(picture, soldier_alone))
  expect line_under_map(editor.find()) == reason
  expect editor.press("u").contains("Nothing to undo.")
}

test "Esc stops the search, and offers the best so far if there is one" {
  var editor = Editor(river_map())
  expect editor.press("f").contains("Looking for fixes: prizes · cell 0 of 456")
  expect line_under_map(editor.press("\x1b")) == "Stopped before a fix was found."

  var screen = editor.press("f")
  while not screen.contains("Looking for fixes: paint") { screen = editor.wait() }
  screen = editor.press("\x1b")
  expect screen.contains("Stopped early")
  expect listed(screen)[..2]
    == ["37.3 Move B from 6,5 to 10,5", "38.1 Move Blue start from 21,16 to 23,13"]
  expect editor.press("\r").contains("Imbalance    37.3")
}

test "Enter is one step of undo, and keeps the prize's name and my brush" {
  var arena = sketch("R.....B", soldier_alone)
  arena.place(cell(2, 0), :prize("Gold"))
  var editor = Editor(arena)
  _ = editor.press("g ")
  expect listed(editor.find())[0] == "0.0 Move Gold from 2,0 to 3,0"
  expect editor.press("\r").contains("3,0 ground · Red 30, Blue 30 · brush: ground, pen up · Gold")

  _ = editor.press("u")
  expect editor.app.survey.arena == arena and listed(editor.find())[1] == "22.4 Paint mud at 1,0"
  expect editor.press("{down}\r").contains("1,0 mud · Red 20, Blue 60 · brush: ground, pen up")
  expect editor.press("U").contains("Nothing to redo.")
  expect editor.press("uu").contains("Nothing to undo.") and editor.app.survey.arena == arena
}

test "Esc leaves undo and redo as they were" {
  var editor = Editor(sketch("R.A...B", soldier_alone))
  watered = editor.press("ma")
  muddied = editor.press("u")
  expect listed(editor.find()).size > 0
  expect editor.press("{down}\x1b") == muddied and editor.press("U") == watered
  expect not editor.press("uu").contains("Nothing")
    and editor.app.survey.arena == sketch("R.A...B", soldier_alone)
}

test "f lifts the pen, even with nothing to offer" {
  var editor = Editor(sketch("...", soldier_alone))
  expect editor.press(" f{left}").contains("0,0 ground")
}

test "a preview hides the numbered spots" {
  var editor = Editor(sketch("RA......B", soldier_alone))
  expect editor.press("\t").contains("R⚑A · 2 1✕3 - - B⚑")
  screen = editor.find()
  expect screen.contains("R⚑· · · A✕- - - B⚑") and screen.contains("▸A      40    40  tie")
  expect not screen.contains("→1") and not screen.contains("No better spot")
}

test "other keys do nothing while I'm looking or choosing" (seed: u64, is_choosing: Bool) {
  var rng = random.new(seed), editor = Editor(sketch("R.A...B", soldier_alone))
  editing = editor.press("m\t")
  screen = if is_choosing { editor.find() } else { editor.press("f") }
  var keys = "f{random_keys(edit rng, 30)}"
  if is_choosing {
    keys = keys.replace(up, "").replace(down, "").replace("\r", "")
  }

  expect editor.press(keys) == screen and editor.press("\x1b{shift_right}\t") == editing
}

// The prize is out of sight of the cursor, which begins in the middle.
fn wide_map(name: Str) -> Arena {
  var arena = sketch("R{".".repeat(100)}B", soldier_alone)
  arena.place(cell(99, 0), :prize(name))
  arena
}

test "a preview scrolls to its cell, however long the prize's name is" {
  name = each("A", "Invisibility cloak")
  var editor = Editor(wide_map(name))
  editor.resize(each(80, 44), 24)
  screen = editor.find()
  expect screen.contains("from 99,0 to 95,0") and screen.contains("Imbalance")
  expect editor.under_cursor().starts_with(name[..1])
}

test "a prize's name in the list is whole if there's room, and never costs a digit" {
  var named = Editor(wide_map("Invisibility cloak")), lettered = Editor(wide_map("Inv"))
  expect listed(named.find()).any(row => row.ends_with("Move Invisibility cloak from 99,0 to 95,0"))
  _ = lettered.find()
  for columns in 20..=80 {
    named.resize(columns, 24)
    lettered.resize(columns, 24)
    expect named.press("").bytes.filter(byte => byte.is_digit())
      == lettered.press("").bytes.filter(byte => byte.is_digit())
  }
}

// Each Soldier adds as much again to every imbalance.
test "the list of fixes is in line, however large the imbalances are" {
  cast = List.filled_by(each(1, 4, 40, 400), n => Character { ..soldier_alone[0], name: "{n}" })
  var editor = Editor(sketch("R.A...B", cast))
  rows = editor.find().replace("  Paint ", "  Move ").lines().filter(row => row.contains("  Move "))
  columns = rows.map(row => tui.display_width(row.cut_text("  Move ").0))
  expect columns == [columns[0], columns[0], columns[0]]
}

test "looking and choosing can be drawn on a screen of any size" (columns: u8, rows: u8) {
  var editor = Editor(sketch("R.A...B", soldier_alone))
  editor.resize(columns, rows)
  _ = editor.press("f")
  _ = editor.wait()
  expect editor.app.previewed_fix() is not none
}
