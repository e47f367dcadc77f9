// Loading the file again with `l`.
import random
import server/scenarios { main_host, read_file, write_file }
import ../driver { line_under_map }
import ../keys { down, left, random_keys, shift_right }
import ../main { on_machine }
import ../map_file
import ../river { river_cast, river_file, river_with }
import ../sketch { cell, random_marked_picture, sketch }
import ../survey { Survey }
import ./files {
  delete_file, file_for, quick_soldier_file, rescued_file, rocket_file, row_file, saved_file,
  walled_row_file,
}
import ./terminal {
  exit_after, expect_after, out_of_date, press, screen, screen_after, shows, start, start_on,
  start_on_river, start_on_row, views_of_map,
}

with scenarios

const loaded = "Loaded from the file."
const asks_to_load = "Loading would lose your unsaved changes"

type Damage = missing | denied | empty | invalid

// Returns the reason that a load should give.
fn damage_file(damage: Damage) -> Str {
  match damage {
    :missing => delete_file()
    :denied => main_host().edit_disk(disk => disk.denied = ["arena.json"])
    :empty => write_file("arena.json", "")
    :invalid => write_file("arena.json", row_file().replace("...", "..#"))
  }

  match damage {
    :missing => "no such file"
    :denied => "denied"
    :empty => "must be JSON, but is empty"
    :invalid => "at 2,0: a start or a prize can't be in a wall"
  }
}

// What a load shows.

test "l shows a prize that's been renamed in the file" {
  on_machine(() => {
    editor = start_on_river()
    write_file("arena.json", rocket_file())
    press(editor, "l", "Rocket   170   122")
    expect line_under_map(screen(editor)) == loaded and not shows(editor, "(unsaved)")
    expect exit_after(editor, "q") == 0
  })
}

test "a table that's out of date is loaded as it's opened, and s mends it" {
  on_machine(() => {
    editor = start_on_river()
    write_file("arena.json", river_with(`"water":30`, `"water":15`))
    press(editor, "l", "Imbalance    60.5")
    expect shows(editor, " C     168   138") and shows(editor, "(unsaved)")
    expect line_under_map(screen(editor)) == out_of_date
    press(editor, "s", "Saved")
    expect saved_file().contains(`{"character":"Soldier","prize":"C","red":168,"blue":138}`)
  })
}

test "l keeps my character, cell and brush, and lifts the pen" {
  on_machine(() => {
    editor = start_on_river()
    press(editor, "ccm s", "Saved")
    var (arena, _) = map_file.decode(saved_file())
    arena.characters = [copy arena.characters[2], copy arena.characters[0]]
    write_file("arena.json", map_file.encode(Survey.of(arena)))
    press(editor, "l", loaded)
    expect screen(editor).lines()[1].contains("▸Tank") and not shows(editor, "Scout")
    expect shows(editor, "Imbalance    40.1") and shows(editor, " C     273   537")
    press(editor, "x", "12,9 mud")
    expect shows(editor, "brush: mud, pen up")
    expect_after(editor, "u", [" Scout", "▸Tank", "\n12,9 mud", "brush: mud, pen up"])
  })
}

test "l takes a smaller map with another cast, and f finds that map's fixes" {
  arena = sketch("R.A...B", river_cast(["Soldier"]))
  on_machine(() => {
    editor = start_on_river()
    press(editor, "C", "▸Diver")
    write_file("arena.json", map_file.encode(Survey.of(arena)))
    press(editor, "l", loaded)
    expect shows(editor, "▸Soldier") and shows(editor, "Imbalance    30.3")
    expect_after(editor, "", ["\n6,0 ground"])
    press(editor, "f", "▸  0.0  Move A from 2,0 to 3,0")
  })
}

test "after any keys, a load shows just what opening the file does" (seed: u64) {
  var rng = random.new(seed)
  files = List.filled_by(2, _ => {
    file_for(random_marked_picture(edit rng, 1 + rng.below(9), 1 + rng.below(9), "RBAC"))
  })

  later = if rng.below(2) == 0 { copy files[1] } else { files[1].replace(":10,", ":7,") }
  keys = random_keys(edit rng, 40)
  on_machine(() => {
    editor = start_on(files[0])
    _ = screen_after(editor, keys)
    write_file("arena.json", later)
    expect_after(editor, "ld", ["pen up"])  // `d` does nothing unless it has asked.
    expect views_of_map(editor) == views_of_map(start()) and saved_file() == later
  })
}

test "l does nothing while I'm looking for a fix or choosing one" {
  on_machine(() => {
    editor = start_on_river()
    write_file("arena.json", rocket_file())
    press(editor, "fl", "▸ 37.3")
    press(editor, "l{down}", "▸ 38.1")
    press(editor, "\x1b", "12,9 water")
    expect shows(editor, " A     170   122") and not shows(editor, "Rocket")
    press(editor, "l", "Rocket   170   122")
  })
}

test "l does nothing while a dialog is open" {
  (key, title) = each(("?", "Help (Esc"), ("e", "ticks for a step"), ("q", "Save your changes?"))
  on_machine(() => {
    editor = start_on(quick_soldier_file())
    write_file("arena.json", rocket_file())
    press(editor, key, title)
    expect not screen_after(editor, "l\x1b").contains("Rocket")
  })
}

// When it asks first.

test "l asks before it loses my changes, and Esc keeps them, with undo and redo" {
  on_machine(() => {
    editor = start_on_river()
    editing = screen_after(editor, "m wu")
    write_file("arena.json", rocket_file())
    press(editor, "l", asks_to_load)
    expect shows(editor, "d discard and load") and shows(editor, "keep them")
    expect screen_after(editor, "lynoswq\r\x1b") == editing
    press(editor, "U", "12,9 wall")
    press(editor, "uu", "12,9 water")
    press(editor, "s", "Something else")
  })
}

test "d discards my changes, and loads the file as it is by then" {
  on_machine(() => {
    editor = start_on_river()
    press(editor, "wl", asks_to_load)
    write_file("arena.json", "")
    press(editor, "d", "Not loaded: ")
    expect_after(editor, "", ["12,9 wall"])
    write_file("arena.json", rocket_file())
    press(editor, "ld", loaded)
    expect shows(editor, "Rocket")
    expect_after(editor, "", ["12,9 water"])
    expect exit_after(editor, "q") == 0
  })
}

test "l doesn't ask when I have no work to lose" {
  (opened, keys) = each(
    (quick_soldier_file(), ""),
    (quick_soldier_file(), "wu"),
    (river_file(), "wu"),
    (river_file(), "ws"),
  )

  on_machine(() => {
    editor = start_on(opened)
    _ = screen_after(editor, keys)
    write_file("arena.json", rocket_file())
    press(editor, "l", loaded)
    press(editor, "U", "Nothing to redo.")
    expect exit_after(editor, "q") == 0
  })
}

test "l asks about work that a save found written over, even after a failed load" {
  on_machine(() => {
    editor = start_on_row()
    press(editor, "ws", "Saved")
    write_file("arena.json", "milk")
    press(editor, "s", "Something else")
    press(editor, "\x1bl", "Not loaded: ")
    write_file("arena.json", file_for("R~B"))
    press(editor, "l", asks_to_load)
    expect exit_after(editor, "\x03") == 130 and rescued_file() == walled_row_file()
  })
}

// When it fails.

test "a file that's cut off isn't loaded, and leaves my map, undo and redo" {
  on_machine(() => {
    editor = start_on_river()
    press(editor, "ms", "Saved")
    half = copy saved_file().first_bytes(saved_file().size / 2)
    write_file("arena.json", half)
    press(editor, "l", "\nNot loaded: ")
    expect shows(editor, "Imbalance    58.7") and saved_file() == half
    press(editor, "u", "Imbalance    59.0")
    press(editor, "l", "\nNot loaded: ")
    press(editor, "U", "Imbalance    58.7")
  })
}

test "a file that's missing isn't loaded as a new map" {
  on_machine(() => {
    editor = start_on_river()
    delete_file()
    press(editor, "l", "Not loaded: ")
    expect line_under_map(screen(editor)) == `Not loaded: "arena.json": no such file or folder`
    expect shows(editor, "Imbalance    59.0") and read_file("arena.json") is none
  })
}

test "a load that fails says why, changes nothing else, and can be tried again" {
  damage = each(Damage.all)
  on_machine(() => {
    editor = start_on_row()
    editing = screen_after(editor, "cm s")
    reason = damage_file(damage)
    press(editor, "l", "\nNot loaded: ")
    expect line_under_map(screen(editor)).contains(reason) and shows(editor, "(unsaved)")
    expect screen_after(editor, "").lines()[1..] == editing.lines()[1..]

    main_host().edit_disk(disk => disk.denied = [])
    write_file("arena.json", file_for("R~B"))
    press(editor, "l", loaded)
    expect shows(editor, "≈") and exit_after(editor, "q") == 0
  })
}

test "after a load fails, the only good copy of my map isn't given up" {
  (damage, uses_ctrl_c) = (each(Damage.all), each(false, true))
  on_machine(() => {
    editor = start_on_row()
    press(editor, "ws", "Saved")
    _ = damage_file(damage)
    press(editor, "l", "Not loaded: ")
    if uses_ctrl_c {
      expect exit_after(editor, "\x03") == 130
      expect rescued_file() == walled_row_file()
    } else {
      press(editor, "q", "Save your changes?")
    }
  })
}

// Saving after it.

test "a save still warns about a change that came after the load" {
  on_machine(() => {
    editor = start_on_river()
    write_file("arena.json", rocket_file())
    press(editor, "l", loaded)
    write_file("arena.json", river_with(`"A"`, `"Armor"`))
    press(editor, "ws", "Something else has changed the file")
    press(editor, "\x1b", "12,9 wall")
    expect not screen_after(editor, "").contains("Something else")
    expect saved_file() == river_with(`"A"`, `"Armor"`)
  })
}

test "after a save finds the same map laid out differently, l asks nothing and s saves" {
  on_machine(() => {
    editor = start_on_river()
    write_file("arena.json", "{river_file()}\n")
    press(editor, "s", "Something else has changed the file")
    press(editor, "\x1b", "12,9 water")
    expect_after(editor, "", ["(unsaved)"])
    press(editor, "l", loaded)
    expect not shows(editor, "(unsaved)")
    press(editor, "u", "Nothing to undo.")
    press(editor, "s", "Saved")
    expect saved_file() == river_file()
  })
}

test "of two editors, one that loads the other's save can save over it" {
  on_machine(() => {
    (first, second) = (start("arena.json --width 3 --height 1"), start())
    press(first, "rs", "Saved")
    press(second, "l", loaded)
    press(first, "{left}b", "(unsaved)")
    press(second, "{left}{left}bs", "Saved")
    press(first, "l", loaded)  // Both made the same change, so there's none to lose.
    expect exit_after(first, "q") == 0 and saved_file() == file_for("BR.")
  })
}

test "a load during another editor's save gets one whole map, and guards the other" {
  pause = each(0..8)
  on_machine(() => {
    (saver, loader) = (start_on_row(), start())
    main_host().set_disk_fault(:slow(10ms))
    saver.type_text("ms")
    _ = saver.wait_for_exit(30ms * pause)
    press(loader, "l", loaded)
    press(saver, "", "Saved")
    has_mud = shows(loader, "░")
    press(loader, "as", if has_mud { "Saved" } else { "Something else" })
    expect saved_file() == file_for(if has_mud { "R~B" } else { "R%B" })
  })
}

// Undoing it.

test "u brings back saved work that a load replaced, with its earlier steps" {
  on_machine(() => {
    editor = start_on_river()
    expect_after(editor, "ws", ["Imbalance    57.8"])
    write_file("arena.json", rocket_file())
    expect_after(editor, "l", ["│ Rocket ", "Imbalance    59.0"])
    expect_after(editor, "u", ["│ A ", "12,9 wall", "Imbalance    57.8", "(unsaved)"])
    press(editor, "q", "Save your changes?")
    expect_after(editor, "\x1bu", ["│ A ", "Imbalance    59.0"])
    expect_after(editor, "UU", ["│ Rocket "])
    expect not shows(editor, "(unsaved)")
  })
}

test "a load is undone after one that failed or on d, and the same map is no step" {
  on_machine(() => {
    editor = start_on_river()
    press(editor, "ws", "Saved")
    delete_file()
    press(editor, "l", "Not loaded: ")
    write_file("arena.json", river_file())
    expect_after(editor, "l", ["Imbalance    59.0"])
    expect_after(editor, "u", ["Imbalance    57.8"])
    press(editor, "s", "Saved")
    expect map_file.decode(saved_file()).0.terrain.at(cell(12, 9)) == :wall

    press(editor, "ul", asks_to_load)
    expect_after(editor, "d", ["Imbalance    57.8"])
    expect_after(editor, "u", ["Imbalance    59.0"])
    write_file("arena.json", river_file())
    press(editor, "l", loaded)
    expect_after(editor, "U", ["Imbalance    57.8"])
  })
}

test "undo and redo keep my place across a load of another size and cast" {
  row = sketch("R.A...B", river_cast(["Soldier"]))
  on_machine(() => {
    editor = start_on_river()
    press(editor, "C", "▸Diver")
    write_file("arena.json", map_file.encode(Survey.of(row)))
    expect_after(editor, "l", ["Imbalance    30.3"])
    expect_after(editor, "u", ["Imbalance    59.0", "\n6,0 ground", "▸Soldier"])
    expect_after(editor, "{shift_right.repeat(2)}{left.repeat(4)}{down.repeat(9)}cc", [
      "\n12,9 water", "▸Tank",
    ])
    delete_file()
    expect_after(editor, "U", ["Imbalance    30.3", "\n6,0 ground", "▸Soldier"])
  })
}

test "a fix that's taken after undoing a load is for that map, and clears redo" {
  on_machine(() => {
    editor = start_on_river()
    press(editor, "ws", "Saved")
    write_file("arena.json", river_file())
    expect_after(editor, "lu", ["Imbalance    57.8"])
    press(editor, "f", "\n▸ 36.1  Move B from 6,5 to 10,5")
    expect screen(editor).lines()[22].starts_with("  37.2  Move Blue start from 21,16 to 23,12")
    expect screen(editor).lines()[23].starts_with("  48.7  Paint water at 6,3")
    expect_after(editor, "\r", ["Imbalance    36.1"])
    press(editor, "U", "Nothing to redo.")
    expect_after(editor, "u", ["Imbalance    57.8"])
    expect_after(editor, "u", ["Imbalance    59.0"])
    expect not shows(editor, "(unsaved)")
  })
}
