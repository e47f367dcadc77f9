// The view and the keys that save and load, with a fake disk and no terminal.
import random
import system { FakeDisk }
import ./arena { Arena }
import ./driver { Editor }
import ./keys { down, left, right, up }
import ./sketch { random_marked_picture, sketch }
import ./survey { Survey }

with Fs, Disk, FileInfo, FileControl = FakeDisk.new()

fn write_map(arena: Arena) { io.save("arena.json", map_file.encode(Survey.of(arena))) }

// It has any size up to 6 by 6, and some of the usual characters in any order.
fn random_map(edit rng: random.Rng) -> Arena {
  var arena = sketch(random_marked_picture(edit rng, 1 + rng.below(6), 1 + rng.below(6), "RBAC"))
  var cast = copy arena.characters[..]
  rng.shuffle(edit cast)
  arena.characters = copy cast[..=rng.below(cast.size)]
  arena
}

// A plain model of undo and redo, which keeps every map whole.
type History { maps: List<Arena>, at: Size = 0 }

fn History.add(edit self, arena: Arena) {
  if arena == @maps[@at] { return }
  @maps = @maps[..=@at] + [copy arena]
  @at += 1
}

// Does one thing that the designer or her text editor might. `d` and `o` only answer a question.
fn act(edit rng: random.Rng, edit editor: Editor, edit history: History) {
  match rng.below(10) {
    0..=2 => {
      _ = editor.press([up, down, left, right, "c"][rng.below(5)])
      _ = editor.press(["w", "m", "j", "r", "p", "x", "\t1", "e{right}\r"][rng.below(8)])
      history.add(editor.app.survey.arena)
    }
    3 | 4 => {
      _ = editor.press("u")
      history.at = max(history.at - 1, 0)
    }
    5 => {
      _ = editor.press("U")
      history.at = min(history.at + 1, history.maps.size - 1)
    }
    6 => _ = editor.press("so")
    7 => {
      if rng.below(2) == 0 { io.remove("arena.json") } else { io.save("arena.json", "milk") }
      _ = editor.press("l")
    }
    else => {
      // It may be the map on the screen, or another that undo or redo leads to.
      choices = [random_map(edit rng), copy history.maps[rng.below(history.maps.size)]]
      loaded = choices[rng.below(2)]
      write_map(loaded)
      _ = editor.press("ld")
      history.add(loaded)
    }
  }
}

test "among any edits, saves and loads, undo and redo reach every map with its times" (seed: u64) {
  var rng = random.new(seed), history = History { maps: [random_map(edit rng)] }
  write_map(history.maps[0])
  var editor = Editor.open("arena.json")
  for _ in 0..40 {
    act(edit rng, edit editor, edit history)
    expect editor.app.survey.value == Survey.of(history.maps[history.at])
  }

  _ = editor.press("U".repeat(history.maps.size))
  for arena in reverse history.maps {
    expect editor.app.survey.value == Survey.of(arena)
    _ = editor.press("u")
  }

  expect editor.app.notice == "Nothing to undo."
}
