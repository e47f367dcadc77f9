// Saving and quitting, and whether the title says that the map is unsaved.
import random
import server/scenarios { becomes_true, start_command, write_file }
import ../keys { down, random_keys }
import ../main { on_machine }
import ../sketch { random_marked_picture }
import ./files { file_for, rescued_file, saved_file, walled_row_file }
import ./terminal {
  exit_after, expect_after, press, screen, shows, start, start_on, start_on_river, start_on_row,
  views_of_map,
}

with scenarios

test "the example in README.md runs as shown" {
  on_machine(() => {
    editor = start_on_river()
    expect_after(editor, "\t\t", ["Imbalance    59.0", "▸B      68   194  Red +126", "→3"])
    expect_after(editor, "1", ["\n10,7 ", "▸B     104   146  Red +42", "Imbalance    37.4"])
    expect_after(editor, "1", ["\n12,7 ", "▸B     124   126  Red +2 ", "Imbalance    40.8"])
    press(editor, "s", "Saved, with the table of arrival times.")
    expect exit_after(editor, "q") == 0
    expect saved_file().contains(`{"character":"Soldier","prize":"B","red":124,"blue":126}`)
  })
}

test "a new map is saved, and opens again" {
  on_machine(() => {
    first = start("arena.json --width 3 --height 1")
    press(first, "p\x1b[Dr\x1b[C\x1b[Cb", "(unsaved)")
    press(first, "s", "Saved")
    expect exit_after(first, "q") == 0 and saved_file() == file_for("RAB")
    press(start(), "", "10    10  tie")
  })
}

test "after a long run of keys, the saved file opens as the map on the screen" (seed: u64) {
  var rng = random.new(seed)
  opened = file_for(random_marked_picture(edit rng, 7, 5, "RBAC"))
  keys = "{random_keys(edit rng, 50)}s{random_keys(edit rng, 50)}s"
  on_machine(() => {
    editor = start_on(opened)
    editor.type_text(keys)
    before_quitting = views_of_map(editor)
    expect exit_after(editor, "q") == 0
    expect views_of_map(start()) == before_quitting
  })
}

test "a fix that's taken is saved" {
  on_machine(() => {
    editor = start_on(file_for("R.A...B"))
    press(editor, "f", "(preview) arena.json")
    press(editor, "\r", "(unsaved)")
    expect exit_after(editor, "sq") == 0 and saved_file() == file_for("R..A..B")
  })
}

test "a long file name doesn't hide that the map is unsaved" {
  on_machine(() => {
    editor = start_command("second-draft-of-the-lopsided-river-arena.json", has_terminal: true)
    press(editor, "w", "(unsaved)")
  })
}

test "the title says whether the map is unsaved, for any name and terminal" (
  letters: u8,
  more_columns: u8,
) {
  on_machine(() => {
    editor = start_command("{"a".repeat(1 + letters % 200)}.json", has_terminal: true)
    editor.resize(50 + more_columns % 31, 24)
    press(editor, "", "Fairness")
    expect not shows(editor, "(unsaved)")
    press(editor, "w", "(unsaved)")
    press(editor, "s", "Saved")
    expect not shows(editor, "(unsaved)")
  })
}

test "a map that's painted back as it was counts as saved" {
  on_machine(() => {
    editor = start_on_river()
    expect_after(editor, "wa", ["Imbalance    59.0"])
    expect not shows(editor, "(unsaved)")
    expect_after(editor, "u", ["Imbalance    57.8", "(unsaved)"])
    expect exit_after(editor, "Uq") == 0
  })
}

test "quitting asks about unsaved changes" {
  (keys, kept) = each(("y", "R#B"), ("n", "R.B"))
  on_machine(() => {
    editor = start_on_row()
    press(editor, "wq", "Save your changes?")
    press(editor, "\x1bp", "can't be in a wall")
    expect exit_after(editor, "q{keys}") == 0 and saved_file() == file_for(kept)
  })
}

test "while fixes are listed, s and q do nothing, and after Esc there's nothing to save" {
  on_machine(() => {
    editor = start_on_river()
    opened = screen(editor)
    press(editor, "fsq", "Move B from 6,5 to 10,5")
    write_file("arena.json", "someone else's")
    press(editor, "sq{down}", "▸ 38.1")
    expect not shows(editor, "(unsaved)")
    press(editor, "\x1b", "12,9 water")
    expect screen(editor) == opened
    press(editor, "u", "Nothing to undo.")
    expect exit_after(editor, "q") == 0 and saved_file() == "someone else's"
  })
}

test "a save that fails says so, and doesn't quit" {
  on_machine(() => {
    editor = start("{"missing/".repeat(8)}arena.json")
    press(editor, "wqy", "Not saved")
    expect shows(editor, "such file or folder")
    expect shows(editor, "(unsaved)") and editor.wait_for_exit(1s) is none
  })
}

test "two editors don't overwrite each other without asking" {
  on_machine(() => {
    (first, second) = (start_on_row(), start())
    first.type_text("ws")
    second.type_text("ms")
    expect becomes_true(5s, () => shows(first, "Something else") or shows(second, "Something else"))
    (late, kept, replacement) = if shows(first, "Saved") {
      (second, "R#B", "R%B")
    } else {
      (first, "R%B", "R#B")
    }

    expect saved_file() == file_for(kept)
    press(late, "o", "Saved")
    expect saved_file() == file_for(replacement)
  })
}

test "Esc leaves someone else's change in the file, and my own unsaved" {
  keys = each("s", "qy")
  on_machine(() => {
    editor = start_on_row()
    write_file("arena.json", file_for("R~B"))
    press(editor, "w{keys}", "Something else")
    press(editor, "\x1bq", "Save your changes?")
    expect exit_after(editor, "n") == 0 and saved_file() == file_for("R~B")
  })
}

test "work that someone else wrote over isn't given up without asking" {
  uses_ctrl_c = each(false, true)
  on_machine(() => {
    editor = start_on_row()
    press(editor, "ws", "Saved")
    write_file("arena.json", file_for("R~B"))
    press(editor, "s", "Something else")
    if uses_ctrl_c {
      expect exit_after(editor, "\x03") == 130
      expect rescued_file() == walled_row_file()
    } else {
      press(editor, "\x1bq", "Save your changes?")
    }
  })
}
