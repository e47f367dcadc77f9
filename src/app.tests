import random
import tasks
import ./sketch { cell, random_marked_picture, sketch }

// A map of 64 by 64, with a row of prizes at the top. The teams are shut in around the cursor, so
// that it's quick to time.
fn large_app() -> App {
  var rows = List.filled(64, "#".repeat(64))
  rows[0] = ".".repeat(64)
  rows[32] = "{"#".repeat(31)}R...B{"#".repeat(28)}"
  var arena = sketch(rows.join(" "))
  for x in 0..64 { arena.place(cell(x, 0), :prize("Prize {x}")) }
  arena.characters = [copy arena.characters[0]]
  App.new(arena)
}

type Chore = painting | turning | placing | evening_out | pacing

// Makes at least one edit, and can be done again and again.
fn do_chore(edit app: App, chore: Chore) {
  match chore {
    :painting => app.paint(if app.brush is :mud { :water } else { :mud })
    :turning => app.paint_pad()
    :placing => if app.survey.arena.markers.has(app.cursor) {
      app.remove_marker()
    } else {
      app.place_start(:blue)
    }
    :evening_out => {
      app.place_prize()
      app.take_suggestion(0)
      expect app.cursor == cell(33, 32)
      app.remove_marker()
      app.move_cursor(:west, 1)
    }
    :pacing => app.adjust_pace(:mud, 1)
  }
}

// Timing the map takes most of this. A copy of its terrain or its markers for each edit would take
// several times as much.
const memory_limit = 1 << 20

test "no kind of edit, nor undoing it, keeps memory by the size of the map" {
  chore = each(Chore.all)
  tasks.isolated(limits: tasks.Limits { memory: memory_limit }, () => {
    var app = large_app()
    for _ in 0..400 { do_chore(edit app, chore) }
    for _ in 0..400 { app.undo() }
    expect app.notice.is_empty()
  })
}

test "a fix that's taken, however soon the search is stopped, does what was listed" (seed: u64) {
  var rng = random.new(seed)
  opened = sketch(random_marked_picture(edit rng, 12, 10, "ACRRBB"))
  var app = App.new(opened)
  app.look_for_fixes()
  for _ in 0..rng.below(12) { app.keep_looking() }
  app.stop_looking()
  app.select_fix(rng.below(3))
  expect app.survey.arena == opened
  fix = copy (app.previewed_fix() else return)

  app.take_fix()
  expect app.survey.value == Survey.of(app.survey.arena)
  expect app.survey.imbalance() == fix.after.imbalance() < Survey.of(opened).imbalance()
  expect app.cursor == fix.tweak.new_cell() and app.fixing is none
  app.undo()
  expect app.survey.arena == opened
}

test "an edit drops the fixes that were found for the map before it" {
  var app = App.new(sketch("R.A...B"))
  app.look_for_fixes()
  app.keep_looking()
  expect app.previewed_fix() is not none
  app.paint(:mud)
  expect app.previewed_fix() is none
}
