// The numbers beside the map.
import extra/term_ui as ui
import extra/tui { Frame, Run, Style }
import ./app { App }
import ./arena { Team }
import ./board { first_visible, suggestion_style, team_color }
import ./race { Arrivals }
import ./score { Verdict }

const min_width = 30
const border_columns = 2
const name_width = 12
const max_character_rows = 5
const heading_style = Style { dim: true }

// It's widened to fit its numbers.
pub fn show(app: App) {
  summary = summary_lines(app)
  (prizes, focus) = prize_lines(app)
  var width = min_width
  for line in summary + prizes { width = max(width, line_width(line) + border_columns) }

  ui.column(width: :fixed(width), () => {
    ui.panel("Fairness", height: :fit, () => {
      characters(app)
      ui.separator()
      for line in summary { ui.styled_text(line, wraps: false) }
    })

    ui.panel("Prizes", height: :fill, () => prize_table(prizes, focus))
  })
}

fn characters(app: App) {
  var lines = List<List<Run>>()
  for index, report in app.survey.reports {
    name = list_entry(report.character.name, name_width, index == app.character_index)
    lines.push([name, verdict_run(report.score.verdict())])
  }

  rows = min(lines.size, max_character_rows)
  ui.canvas(
    height: :fixed(rows),
    (edit frame) => put_scrolled(edit frame, lines, app.character_index),
  )
}

fn summary_lines(app: App) -> List<List<Run>> {
  report = app.report()
  meeting = if report.meeting is some(first) { "at tick {first.ticks}" } else { "never" }
  [
    [caption("Ground"), tilt_run(report.score.ground)],
    [caption("Prizes"), tilt_run(report.score.prizes)],
    [caption("First meet"), Run { text: meeting }],
  ]
}

fn prize_table(lines: [List<Run>], focus: Int) {
  if lines.is_empty() {
    return ui.text("Place starts with r and b, and prizes with p.", style: heading_style)
  }

  ui.label("       Red  Blue  First", style: heading_style)
  ui.canvas((edit frame) => put_scrolled(edit frame, lines, focus))
}

// Returns the lines, and which of them to keep in view.
fn prize_lines(app: App) -> (List<List<Run>>, Int) {
  var lines = List<List<Run>>(), focus = 0
  for prize in app.survey.arena.prizes() {
    is_selected = prize.cell == app.cursor
    lines.push(
      [list_entry(prize.name, 3, is_selected)] + arrival_runs(app.report().race.at(prize.cell))
    )
    if is_selected {
      focus = lines.size + 1  // Among its suggestions, so that they're in view too.
      lines.append(suggestion_lines(app))
    }
  }

  (lines, focus)
}

fn suggestion_lines(app: App) -> List<List<Run>> {
  var lines = List<List<Run>>()
  for index, spot in app.suggestions() {
    key: List<Run> = [
      Run { text: "  →" },
      Run { text: "{index + 1}", style: suggestion_style },
      Run { text: " " },
    ]
    lines.push(key + arrival_runs(app.report().race.at(spot)))
  }

  if lines.is_empty() {
    [[Run { text: "  No better spot nearby.", style: heading_style }]]
  } else {
    lines
  }
}

fn put_scrolled(edit frame: Frame, lines: [List<Run>], focus: Int) {
  rows = min(frame.rows, lines.size)
  first = first_visible(focus, rows, lines.size)
  for row in 0..rows {
    line = lines[first + row]
    frame.put_row(0, row, line)

    // A number that has lost its last digits mustn't pass for a smaller one.
    if line_width(line) > frame.columns { frame.put(frame.columns - 1, row, "…", Style {}) }
  }
}

fn line_width(line: [Run]) -> Int { line.sum(run => tui.display_width(run.text)) }

fn arrival_runs(arrivals: Arrivals) -> List<Run> {
  times = "{ticks_text(arrivals.red).pad_start(5)} {ticks_text(arrivals.blue).pad_start(5)}  "
  lead = match arrivals.outcome() {
    :unreached => Run { text: "nobody", style: heading_style }
    :tie => Run { text: "tie", style: Style { color: :green } }
    :won(team) => team_run(team, if arrivals.gap() is some(gap) { "+{gap}" } else { "only" })
  }

  [Run { text: times }, lead]
}

pub fn ticks_text(ticks: Int?) -> Text {
  if ticks is some(count) { "{count}" } else { "never" }
}

fn verdict_run(verdict: Verdict) -> Run {
  match verdict {
    :even => Run { text: "even", style: Style { color: :green, bold: true } }
    :favors(team) => team_run(team, "ahead")
    :split => Run { text: "split", style: Style { color: :yellow } }
  }
}

fn tilt_run(tilt: Int) -> Run {
  if tilt == 0 { return Run { text: "level" } }
  team_run(if tilt > 0 { :red } else { :blue }, "+{tilt.abs() / 10}.{tilt.abs() % 10}%")
}

fn team_run(team: Team, detail: Str) -> Run {
  Run { text: "{team.title} {detail}", style: Style { color: team_color(team) } }
}

fn list_entry(name: Str, columns: Size, is_selected: Bool) -> Run {
  shown = tui.truncate(name, columns)
  padding = " ".repeat(columns - tui.display_width(shown))
  pointer = if is_selected { "▸" } else { " " }
  Run { text: "{pointer}{shown}{padding} ", style: Style { bold: is_selected } }
}

fn caption(text: Str) -> Run {
  Run { text: " {text.pad_end(name_width)} ", style: heading_style }
}
