// What the screen shows, and the keys for editing the map. The other keys are in dialogs.stet,
// fix_list.stet and saving.stet.
import extra/term_ui as ui
import extra/tui { Key, Run, Style }
import ./app { App }
import ./board
import ./dialogs
import ./fix_list
import ./scene { Scene }
import ./sidebar
import ./terrain { Heading, describe }
import ./wording { ticks_text }

// How many cells the cursor moves with Shift.
const stride = 5

// This runs again after every key, so it changes the state only inside a handler.
pub fn show(edit app: App, title: Str) {
  ui.intercept_keys(_ => {
    app.notice.clear()
    false
  })

  scene = Scene.of(app)
  mark = if scene.is_preview { "(preview) " } else { "" }
  ui.with_size((columns, _) => ui.row(height: :fill, () => {
    ui.panel(
      "{mark}{title}",
      width: :fill,
      () => ui.canvas((edit frame) => board.draw(edit frame, scene)),
    )
    sidebar.show(scene, columns)
  }))

  if app.fixing is some(fixing) {
    fix_list.show(fixing)
    return fix_list.keys(edit app)
  }

  status_line(app)
  hint_line(painting_hints)
  hint_line(other_hints)
  painting_keys(edit app)
  marker_keys(edit app)
  if ui.is_pressed(:char('f')) { app.look_for_fixes() }
  if ui.is_pressed(:char('c')) { app.select_character(1) }
  if ui.is_pressed(:char('C')) { app.select_character(-1) }
  if ui.is_pressed(:char('e')) { app.dialog = :paces(:ground) }
  if ui.is_pressed(:char('?')) { app.dialog = :help }
  if ui.is_pressed(:char('u')) { app.undo() }
  if ui.is_pressed(:char('U')) { app.redo() }
  dialogs.show(edit app)
}

fn status_line(app: App) {
  if not app.notice.is_empty() { return ui.text(app.notice, style: Style { bold: true }) }
  here = describe(app.survey.arena.terrain.at(app.cursor))
  pen = if app.is_pen_down { "down" } else { "up" }
  arrivals = app.report().race.at(app.cursor)
  times = "Red {ticks_text(arrivals.red)}, Blue {ticks_text(arrivals.blue)}"
  brush = "brush: {describe(app.brush)}, pen {pen}"
  prize = if app.survey.arena.markers.get(app.cursor) is some(:prize(name)) {
    " · {name}"
  } else {
    ""
  }

  ui.label("{app.cursor.x},{app.cursor.y} {here} · {times} · {brush}{prize}")
}

// The key that each hint is about is in brackets.
const painting_hints =
  "[g]round [w]all [m]ud w[a]ter [j]ump  [Space] pen  [r]ed [b]lue [p]rize  [x] remove  [u]ndo"

const other_hints =
  "[Tab] next prize  [123] move it  [f]ix  [c]haracter  sp[e]ed  [s]ave  [l]oad  [q]uit  [?] help"

fn hint_line(hints: Str) {
  var runs = List<Run>()
  for index, piece in hints.split_in(ascii_set("[]")).list() {
    is_key = index % 2 == 1
    runs.push(Run {
      text: piece,
      style: Style { bold: is_key, underline: is_key, dim: not is_key },
    })
  }

  ui.styled_text(runs, wraps: false)
}

table arrow(heading: Heading) -> Key {
  :north => :up
  :east  => :right
  :south => :down
  :west  => :left
}

fn painting_keys(edit app: App) {
  for heading in Heading.all {
    if ui.is_pressed(arrow(heading)) { app.move_cursor(heading, 1) }
    if ui.is_pressed(arrow(heading), mods: :shift) { app.move_cursor(heading, stride) }
  }

  if ui.is_pressed(:char('g')) { app.paint(:ground) }
  if ui.is_pressed(:char('w')) { app.paint(:wall) }
  if ui.is_pressed(:char('m')) { app.paint(:mud) }
  if ui.is_pressed(:char('a')) { app.paint(:water) }
  if ui.is_pressed(:char('j')) { app.paint_pad() }
  if ui.is_pressed(:char(' ')) { app.toggle_pen() }
}

fn marker_keys(edit app: App) {
  if ui.is_pressed(:char('r')) { app.place_start(:red) }
  if ui.is_pressed(:char('b')) { app.place_start(:blue) }
  if ui.is_pressed(:char('p')) { app.place_prize() }
  if ui.is_pressed(:char('x')) { app.remove_marker() }
  if ui.is_pressed(:tab) { app.visit_next_prize() }
  for index, digit in "123".char_list() {
    if ui.is_pressed(:char(digit)) { app.take_suggestion(index) }
  }
}
