import random
import tasks
import ./movement { Character }
import ./sketch { cell, random_marked_picture, sketch }

// A map of 64 by 64, with a row of prizes at the top. The teams are shut in around the cursor, so
// that it's quick to time.
fn large_app() -> App {
  var rows = List.filled(64, "#".repeat(64))
  rows[0] = ".".repeat(64)
  rows[32] = "{"#".repeat(31)}R...B{"#".repeat(28)}"
  var arena = sketch(rows.join(" "))
  for x in 0..64 { arena.place(cell(x, 0), :prize("Prize {x}")) }
  arena.characters = [copy arena.characters[0]]
  App.new(arena)
}

type Chore = painting | turning | placing | evening_out | pacing

// Makes at least one edit, and can be done again and again.
fn do_chore(edit app: App, chore: Chore) {
  match chore {
    :painting => app.paint(if app.brush is :mud { :water } else { :mud })
    :turning => app.paint_pad()
    :placing => if app.survey.arena.markers.has(app.cursor) {
      app.remove_marker()
    } else {
      app.place_start(:blue)
    }
    :evening_out => {
      app.place_prize()
      app.take_suggestion(0)
      expect app.cursor == cell(33, 32)
      app.remove_marker()
      app.move_cursor(:west, 1)
    }
    :pacing => app.adjust_pace(:mud, 1)
  }
}

// Timing the map takes most of this. A copy of its terrain or its markers for each edit would take
// several times as much.
const memory_limit = 1 << 20

test "no kind of edit, nor undoing it, keeps memory by the size of the map" {
  chore = each(Chore.all)
  tasks.isolated(limits: tasks.Limits { memory: memory_limit }, () => {
    var app = large_app()
    for _ in 0..400 { do_chore(edit app, chore) }
    for _ in 0..400 { app.undo() }
    expect app.notice.is_empty()
  })
}

test "a fix that's taken, however soon the search is stopped, does what was listed" (seed: u64) {
  var rng = random.new(seed)
  opened = sketch(random_marked_picture(edit rng, 12, 10, "ACRRBB"))
  var app = App.new(opened)
  app.look_for_fixes()
  for _ in 0..rng.below(12) { app.keep_looking() }
  app.stop_looking()
  app.select_fix(rng.below(3))
  expect app.survey.arena == opened
  fix = copy (app.previewed_fix() else return)

  app.take_fix()
  expect app.survey.value == Survey.of(app.survey.arena)
  expect app.survey.imbalance() == fix.after.imbalance() < Survey.of(opened).imbalance()
  expect app.cursor == fix.tweak.new_cell() and app.fixing is none
  app.undo()
  expect app.survey.arena == opened
}

test "an edit drops the fixes that were found for the map before it" {
  var app = App.new(sketch("R.A...B"))
  app.look_for_fixes()
  app.keep_looking()
  expect app.previewed_fix() is not none
  app.paint(:mud)
  expect app.previewed_fix() is none
}

fn after_loading(take app: App, arena: Arena) -> App {
  app.load(arena)
  app
}

test "on loading, the cursor stays on its cell or goes to the nearest" {
  (width, height, expected) = each(
    (20, 20, cell(4, 2)),
    (5, 3, cell(4, 2)),
    (4, 3, cell(3, 2)),
    (5, 2, cell(4, 1)),
    (1, 1, cell(0, 0)),
  )

  expect after_loading(App.new(Arena.new(9, 5)), Arena.new(width, height)).cursor == expected
}

test "on loading, the character of the same name stays selected, or else the first is" {
  var app = App.new(sketch("RAB")), arena = sketch("RAB")
  app.select_character(3)
  arena.characters = arena.characters[1..].map(character => Character { ..character, mud: 1 })
  expect after_loading(app, arena).report().character.name == "Diver"
  arena.characters[2].name = "Frogman"
  expect after_loading(app, arena).report().character.name == "Scout"
}

test "a load keeps the brush and lifts the pen, and clears redo unless it's the same map" {
  (picture, redone) = each(("R%.A..B", "R%.A..B"), ("R.A~~.B", "R.A~~~B"))
  var app = App.new(sketch("R.A...B"))
  app.paint(:water)
  app.toggle_pen()
  app.move_cursor(:east, 2)
  app.undo()
  app.load(sketch(picture))
  expect app.brush == :water and not app.is_pen_down
  app.redo()
  expect app.survey.value == Survey.of(sketch(redone))
}

test "undoing or redoing a load follows the character's name, keeps the brush and lifts the pen" {
  var app = App.new(sketch("R#B")), arena = sketch("R#B")
  arena.characters = arena.characters.reversed()
  app.load(arena)
  app.select_character(2)
  for is_undo in [true, false] {
    app.toggle_pen()  // There's a wall there already, so it paints nothing.
    if is_undo { app.undo() } else { app.redo() }
    expect app.report().character.name == "Tank" and app.character_index == 1 + Int(is_undo)
    expect app.brush == :wall and not app.is_pen_down
  }
}

// Each of these maps takes a few kilobytes, and its times take hundreds.
test "what undo keeps for a load doesn't include the times" {
  tasks.isolated(limits: tasks.Limits { memory: 4 << 20 }, () => {
    var app = App.new(Arena.new(64, 64))
    for x in 0..64 {
      var arena = Arena.new(64, 64)
      arena.place(cell(x, 0), :start(:red))
      app.load(arena)
    }

    for _ in 0..64 { app.undo() }
    expect app.notice.is_empty() and app.survey.arena == Arena.new(64, 64)
  })
}
