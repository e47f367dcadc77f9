// The copy of unsaved work that's kept after Ctrl-C or a signal.
import server/scenarios { HostProcess, main_host, read_file, write_file }
import ../keys { up }
import ../main { on_machine }
import ../map_file
import ../river { river_file, river_map }
import ../sketch { cell }
import ../survey { Survey }
import ./files { file_for, rescued_file, rocket_file, row_file, saved_file, walled_row_file }
import ./terminal { exit_after, press, shows, start, start_on, start_on_river, start_on_row }

with scenarios

type Interruption = ctrl_c | interrupt | terminate | hang_up | quit_signal

fn interrupt(editor: HostProcess, how: Interruption) {
  match how {
    :ctrl_c => editor.type_text("\x03")
    :interrupt => editor.signal(:int)
    :terminate => editor.signal(:term)
    :hang_up => editor.signal(:hup)
    :quit_signal => editor.signal(:quit)
  }
}

// What `w` makes of the river example.
fn walled_river_file() -> Text {
  var arena = river_map()
  arena.paint(cell(12, 9), :wall)
  map_file.encode(Survey.of(arena))
}

test "Ctrl-C or a signal keeps unsaved work in a file of its own" {
  uses_signal = each(false, true)
  on_machine(() => {
    write_file("unsaved-arena-1.json", "older work")
    editor = start_on_row()
    press(editor, "w", "(unsaved)")
    if uses_signal { editor.signal(:term) } else { editor.type_text("\x03") }
    expect editor.wait_for_exit(5s) == if uses_signal { 143 } else { 130 }
    expect read_file("unsaved-arena-2.json") == walled_row_file()
    expect saved_file() == row_file() and read_file("unsaved-arena-1.json") == "older work"
  })
}

test "Ctrl-C with nothing unsaved leaves no file" {
  on_machine(() => {
    expect exit_after(start(), "\x03") == 130
    expect rescued_file() is none and read_file("arena.json") is none
  })
}

test "a second Ctrl-C doesn't stop the copy of unsaved work from being made" {
  on_machine(() => {
    editor = start_on_row()
    press(editor, "w", "(unsaved)")
    main_host().set_disk_fault(:slow(1s))
    editor.type_text("\x03")
    expect editor.wait_for_exit(500ms) is none
    editor.signal(:int)
    expect editor.wait_for_exit(60s) == 130
    expect rescued_file() == walled_row_file()
  })
}

test "unsaved work is kept, however and whenever the editor is interrupted" (
  first: Interruption,
  later: List<(u8, Interruption)>,
) {
  on_machine(() => {
    editor = start_on_row()
    press(editor, "w", "(unsaved)")
    main_host().set_disk_fault(:slow(1s))
    interrupt(editor, first)
    for (pause, how) in later {
      if editor.wait_for_exit(10ms * Int(pause)) is not none { break }
      interrupt(editor, how)
    }

    expect editor.wait_for_exit(60s) is not none
    expect rescued_file() == walled_row_file()
  })
}

// A stalled disk stands for anything that keeps the editor busy, since computing takes no time
// here.
test "work is kept, however long the editor is busy after an interruption" (
  how: Interruption,
  busy_seconds: u8,
) {
  on_machine(() => {
    editor = start_on_row()
    press(editor, "w", "(unsaved)")
    main_host().set_disk_fault(:stalled("arena.json"))
    editor.type_text("s")
    expect editor.wait_for_exit(500ms) is none
    interrupt(editor, how)
    _ = editor.wait_for_exit(1s * Int(busy_seconds))
    main_host().set_disk_fault(:ok)
    expect editor.wait_for_exit(5s) is not none
    expect ["arena.json", "unsaved-arena-1.json"].any(name => read_file(name) == walled_row_file())
  })
}

test "unsaved work is printed if the disk is too full to keep it" {
  on_machine(() => {
    editor = start_on_row()
    press(editor, "w", "(unsaved)")
    main_host().edit_disk(disk => disk.free_bytes = 0)
    expect exit_after(editor, "\x03") == 130
    expect editor.terminal_output().replace("\r", "").contains(walled_row_file())
    expect rescued_file() is none and saved_file() == row_file()
  })
}

test "Ctrl-C after undoing a load rescues the map that was replaced, with its own times" {
  on_machine(() => {
    editor = start_on_river()
    press(editor, "ws", "Saved")
    write_file("arena.json", rocket_file())
    expect exit_after(editor, "lu\x03") == 130
    expect editor.stderr().contains("fair-arena: your unsaved map is in unsaved-arena-1.json\n")
    expect rescued_file() == walled_river_file() and saved_file() == rocket_file()
  })
}

test "Ctrl-C in a preview of the river example rescues my wall and no fix" {
  has_wall = each(true, false)
  on_machine(() => {
    editor = start_on_river()
    press(editor, if has_wall { "wf" } else { "f" }, "(preview)")
    expect exit_after(editor, "\x03") == 130 and saved_file() == river_file()
    expect rescued_file() == if has_wall { some(walled_river_file()) } else { none }
  })
}

test "any interruption, while looking or choosing, rescues my map and no fix" {
  (how, is_choosing) = (each(Interruption.all), each(false, true))
  walls = " {"#".repeat(16)}".repeat(if is_choosing { 0 } else { 100 })
  on_machine(() => {
    editor = start_on(file_for("R.A............B{walls}"))
    editor.type_text("{up.repeat(100)}mf")
    shown = if is_choosing { "(preview)" } else { "fixes: paint" }
    while not shows(editor, shown) { expect editor.wait_for_exit(10ms) is none }
    interrupt(editor, how)
    expect editor.wait_for_exit(100ms) is not none
    expect rescued_file() == file_for("R.A.....%......B{walls}")
  })
}
