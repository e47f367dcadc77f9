// The lines under the map, and the keys, while fixes are being looked for or chosen from.
import extra/term_ui as ui
import extra/tui { Run, Style }
import ./app { App, Fixing, Offer }
import ./fix { Fix }
import ./grid { Cell }
import ./search { Progress }
import ./terrain { describe }
import ./wording { min_number_width, min_prize_name_width, tenths_text, without_tabs }

// As many as there are while editing, so that the map stays where it is.
const usual_rows = 3

const hints = ["↑↓    choose", "Enter take it", "Esc   go back"]
const hint_columns = 13
const hint_style = Style { dim: true }

// The search goes on a little at each beat. That usually takes longer than this, so it costs no
// time. A shorter one could cut off every slow read of the keys.
const search_period = 5ms

pub fn show(fixing: Fixing) {
  match fixing {
    :looking(search) => show_progress(search.progress())
    :choosing(offer) => show_offer(offer)
  }
}

pub fn keys(edit app: App) {
  // Nothing but Enter lets a fix into her map.
  claim app.has_same_work(old app) or ui.is_pressed(:enter) returned true

  if app.fixing is some(:looking(_)) {
    if ui.is_pressed(:escape) { app.stop_looking() }
    if ui.every("search", search_period) { app.keep_looking() }
  } else {
    if ui.is_pressed(:up) { app.select_fix(-1) }
    if ui.is_pressed(:down) { app.select_fix(1) }
    if ui.is_pressed(:enter) { app.take_fix() }
    if ui.is_pressed(:escape) { app.decline_fixes() }
  }
}

fn show_progress(progress: Progress) {
  cells = "cell {progress.cells_begun.with_commas()} of {progress.cells.with_commas()}"
  changes = "change {progress.tweaks_begun.with_commas()}"
  ui.label("Looking for fixes: {progress.kind.title} · {cells} · {changes}", style: Style {
    bold: true,
  })

  ui.progress_bar(progress.cells_begun, progress.cells)
  ui.label("Esc stops, and offers the best so far.", style: hint_style)
}

fn show_offer(offer: Offer) {
  rows = max(offer.fixes.size + Int(offer.was_stopped), usual_rows)
  widest = offer.fixes.map(fix => tenths_text(fix.after.imbalance()).size).max() else 0
  number_width = max(widest, min_number_width)
  ui.with_size(height: :fixed(rows), (columns, _) => {
    var lines = List<Run>()
    if offer.was_stopped {
      lines.push(Run { text: "Stopped early", style: Style { bold: true } })
    }

    for index, fix in offer.fixes {
      is_selected = index == offer.selected
      lines.push(Run {
        text: fix_row(fix, is_selected, number_width, columns),
        style: Style { bold: is_selected },
      })
    }

    // The hints mustn't take room from the list.
    has_hints = lines.all(line => tui.display_width(line.text) + hint_columns < columns)
    ui.row(() => {
      ui.column(width: :fill, () => {
        for line in lines { ui.label(line.text, style: line.style) }
      })

      if has_hints {
        ui.column(width: :fixed(hint_columns), () => {
          for hint in hints { ui.label(hint, style: hint_style) }
        })
      }
    })
  })
}

fn fix_row(fix: Fix, is_selected: Bool, number_width: Int, columns: Int) -> Text {
  pointer = if is_selected { "▸" } else { " " }
  start = "{pointer}{tenths_text(fix.after.imbalance()).pad_start(number_width)}  "
  match fix.tweak {
    :paint(cell, paint) => "{start}Paint {describe(paint.terrain)} at {cell_text(cell)}"
    :move(from, to) => {
      route = "from {cell_text(from)} to {cell_text(to)}"
      mover = match fix.after.arena.markers[to] {
        :start(team) => "{team.title} start"
        :prize(name) => {
          room = columns - tui.display_width("{start}Move  {route}")
          tui.truncate(without_tabs(name), max(room, min_prize_name_width))
        }
      }

      "{start}Move {mover} {route}"
    }
  }
}

fn cell_text(cell: Cell) -> Text { "{cell.x},{cell.y}" }
