// The whole view, from `f` onward.
import ./arena { Arena }
import ./keys { down, up }
import ./map_file
import ./sketch { sketch }
import ./view

type Editor { app: App, session: ui.Session }

fn Editor.new(take arena: Arena, size: (Int, Int) = (80, 24)) -> Editor {
  Editor { app: App.new(arena), session: ui.Session.new(size) }
}

// Types the keys with no time passing, and returns the text on the screen.
fn Editor.press(edit self, keys: Str) -> Text {
  @session.send_keys(keys, uses_alt: false)
  frame = @session.render((edit provider) => with ui.View = edit provider {
    view.show(edit @app, "arena.json")
  })

  frame.text()
}

// Lets the search go on for a moment.
fn Editor.wait(edit self) -> Text {
  @session.advance(1ms)
  @press("")
}

// Presses `f`, and waits for the search to end.
fn Editor.find(edit self) -> Text {
  var screen = @press("f")
  while screen.contains("Looking for fixes") { screen = @wait() }
  screen
}

const river: [u8] = embed "../examples/river.json"

fn river_map() -> Arena { map_file.decode(river).0 }

// A map with just these of the river example's characters.
fn small_map(picture: Str, names: [Str] = ["Soldier"]) -> Arena {
  var arena = sketch(picture)
  arena.characters = river_map().characters.filter(character => names.has(character.name))
  arena
}

// The rows of the list, without the pointer, the padding and the hints.
fn listed(screen: Str) -> List<Text> {
  rows = screen.lines().filter(line => line.contains("  Move ") or line.contains("  Paint "))
  rows.map(row => row.replace("▸", " ").trim().split_text("  ").list()[..2].join(" "))
}

test "the river example's fixes are listed and previewed, and Esc puts everything back" {
  var editor = Editor(river_map())
  opened = editor.press("")
  first = editor.find()
  expect listed(first) == [
    "37.3 Move B from 6,5 to 10,5",
    "38.1 Move Blue start from 21,16 to 23,13",
    "48.5 Paint water at 6,3",
  ]

  expect first.contains("(preview) arena.json") and first.contains("▸ 37.3")
  expect first.contains("Imbalance    37.3") and first.contains("▸Soldier      Blue ahead")
  expect first.contains("Ground       Blue +5.9%") and first.contains("Prizes       Red +1.0%")
  expect not first.contains("Stopped early") and editor.press(up) == first

  second = editor.press(down)
  expect second.contains("▸ 38.1") and second.contains("▸Soldier      split")
  expect second.contains("Ground       Blue +5.4%") and second.contains("Prizes       Red +6.7%")
  expect editor.press("wc") == second
  expect editor.press(down.repeat(3)).contains("▸ 48.5") and editor.press(up) == second
  expect editor.press("\x1b") == opened and editor.press("u").contains("Nothing to undo.")
}

test "seven fixes even the river example, and seven undos take them back" {
  set_time_limit(120s)
  var editor = Editor(river_map())
  for fix in [
    "37.3 Move B from 6,5 to 10,5",
    "16.4 Move Red start from 2,1 to 0,4",
    "6.3 Move Blue start from 21,16 to 23,12",
    "3.3 Paint water at 11,15",
    "1.6 Paint wall at 5,5",
    "0.5 Paint wall at 7,11",
    "0.0 Paint wall at 9,3",
  ] {
    expect listed(editor.find())[0] == fix
    expect editor.press("\r").contains("Imbalance    {fix.cut(' ').0} ")
  }

  screen = editor.find()
  expect screen.count(" even  ") == 4 and screen.contains("Already even for everyone.")
  file = map_file.encode(editor.app.survey.value)
  expect file.contains(`{"character":"Soldier","prize":"A","red":186,"blue":88}`)
    and file.contains(`{"character":"Soldier","prize":"B","red":112,"blue":154}`)
    and file.contains(`{"character":"Soldier","prize":"C","red":138,"blue":176}`)
  expect editor.press("uuuuuuu").contains("Imbalance    59.0")
  expect editor.app.survey.arena == river_map()
}

test "fixes are listed by least imbalance" {
  var editor = Editor(small_map("R.A...B"))
  expect editor.press("").contains("Imbalance    30.3")
  expect listed(editor.find()) == [
    "0.0 Move A from 2,0 to 3,0",
    "22.4 Paint mud at 1,0",
    "25.5 Move Blue start from 6,0 to 4,0",
  ]
}

test "ties are settled in order, and a wall that cuts a cell off isn't offered" {
  (name, paint) = each(("Soldier", "0.0 Paint water at 3,0"), ("Tank", "8.1 Paint mud at 3,0"))
  var editor = Editor(small_map("..R.....B", [name]))
  expect editor.press("").contains("Imbalance    19.2")
  expect listed(editor.find()) == ["0.0 Move Red start from 2,0 to 0,0", paint]
}

test "a prize is only moved if that narrows its gap for the selected character" {
  var editor = Editor(small_map("R...A~B", ["Soldier", "Diver"]))
  expect editor.press("").contains("Imbalance    81.3")
  expect listed(editor.find()) == ["50.6 Paint mud at 5,0"]
  _ = editor.press("\x1bc")
  expect listed(editor.find()) == ["50.6 Paint mud at 5,0", "66.4 Move A from 4,0 to 3,0"]
}

test "with nothing to offer it says why, and goes back to editing" {
  (picture, reason) = each(
    ("...", "Place a start for each team first."),
    ("R.A", "Place a start for each team first."),
    ("B.A", "Place a start for each team first."),
    ("RAB", "Already even for everyone."),
    ("RBA", "No single change helps."),
  )

  var editor = Editor(small_map(picture))
  expect editor.find().lines()[21].trim_end() == reason
  expect editor.press("u").contains("Nothing to undo.")
}
