// The numbers beside the map.
import extra/term_ui as ui
import extra/tui { Frame, Run, Style }
import ./arena { Prize, Team }
import ./board { columns_for_spots, first_visible, suggestion_style, team_color }
import ./race { Arrivals }
import ./scene { Scene }
import ./score { Verdict }

const min_width = 30
pub const border_columns = 2
const name_width = 12
pub const min_prize_name_width = 3
const max_prize_name_width = 16
pub const min_number_width = 5
const max_character_rows = 5
const heading_style = Style { dim: true }

// `focus` is the line to keep in view, and `width` is that of a panel that shows every line whole.
data PrizeList { heading: Run, lines: List<List<Run>>, focus: Int, width: Int }

// How many columns each team's times take in that list.
data TimeWidths { red: Int, blue: Int }

// It's widened to fit its numbers and the prizes' names. It shares `room` columns with the map's
// cells.
pub fn show(scene: Scene, room: Int) {
  imbalance = [caption("Imbalance"), Run { text: tenths_text(scene.survey.imbalance()) }]
  summary = summary_lines(scene)
  least_width = max(min_width, panel_width(summary))

  // A name mustn't push a number off the screen, or a suggested spot's digit off the map.
  prizes = fit_prize_list(scene, min(room, max(least_width, room - columns_for_spots(scene))))

  ui.column(width: :fixed(max(least_width, prizes.width)), () => {
    ui.panel("Fairness", height: :fit, () => {
      characters(scene)
      ui.styled_text(imbalance, wraps: false)
      ui.separator()
      for line in summary { ui.styled_text(line, wraps: false) }
    })

    ui.panel("Prizes", height: :fill, () => prize_table(prizes))
  })
}

fn characters(scene: Scene) {
  var lines = List<List<Run>>()
  for index, report in scene.survey.reports {
    name = list_entry(report.character.name, name_width, index == scene.character_index)
    lines.push([name, verdict_run(report.score.verdict())])
  }

  rows = min(lines.size, max_character_rows)
  ui.canvas(
    height: :fixed(rows),
    (edit frame) => put_scrolled(edit frame, lines, scene.character_index),
  )
}

fn summary_lines(scene: Scene) -> List<List<Run>> {
  report = scene.report()
  meeting = if report.meeting is some(first) { "at tick {first.ticks}" } else { "never" }
  [
    [caption("Ground"), tilt_run(report.score.ground)],
    [caption("Prizes"), tilt_run(report.score.prizes)],
    [caption("First meet"), Run { text: meeting }],
  ]
}

fn prize_table(list: PrizeList) {
  if list.lines.is_empty() {
    return ui.text("Place starts with r and b, and prizes with p.", style: heading_style)
  }

  ui.label(list.heading.text, style: list.heading.style)
  ui.canvas((edit frame) => put_scrolled(edit frame, list.lines, list.focus))
}

// Shortens the names, as far as they go, if the list would be wider than `max_width`.
fn fit_prize_list(scene: Scene, max_width: Int) -> PrizeList {
  prizes = scene.survey.arena.prizes()
  longest = prizes.map(prize => tui.display_width(without_tabs(prize.name))).max() else 0
  wanted = longest.clamp(min_prize_name_width, max_prize_name_width)
  list = prize_list(scene, prizes, wanted)
  fitting = max(wanted - (list.width - max_width), min_prize_name_width)
  if fitting < wanted { prize_list(scene, prizes, fitting) } else { list }
}

fn prize_list(scene: Scene, prizes: [Prize], name_columns: Size) -> PrizeList {
  padding = " ".repeat(name_columns - min_prize_name_width)
  widths = time_widths(scene, prizes)
  var lines = List<List<Run>>(), focus = 0
  for prize in prizes {
    is_selected = prize.cell == scene.cursor
    name = list_entry(without_tabs(prize.name), name_columns, is_selected)
    lines.push([name] + arrival_runs(scene.report().race.at(prize.cell), widths))
    if is_selected {
      focus = lines.size + 1  // Among its suggestions, so that they're in view too.
      if not scene.is_preview { lines.append(suggestion_lines(scene, padding, widths)) }
    }
  }

  heading = Run { text: "{padding}     {widths.align("Red", "Blue")}First", style: heading_style }
  width = max(panel_width([[heading]]), panel_width(lines))
  PrizeList { heading, lines, focus, width }
}

fn time_widths(scene: Scene, prizes: [Prize]) -> TimeWidths {
  var red = min_number_width, blue = min_number_width
  for cell in prizes.map(prize => prize.cell) + scene.spots {
    arrivals = scene.report().race.at(cell)
    red = max(red, ticks_text(arrivals.red).size)
    blue = max(blue, ticks_text(arrivals.blue).size)
  }

  TimeWidths { red, blue }
}

// The part of a row, or of the heading, between the name and the gap.
fn TimeWidths.align(self, red: Str, blue: Str) -> Text {
  "{red.pad_start(@red)} {blue.pad_start(@blue)}  "
}

// A tab's width depends on where it's drawn, so it would put the numbers out of line.
pub fn without_tabs(name: Str) -> Text { name.replace("\t", " ") }

fn suggestion_lines(scene: Scene, padding: Str, widths: TimeWidths) -> List<List<Run>> {
  var lines = List<List<Run>>()
  for index, spot in scene.spots {
    key: List<Run> = [
      Run { text: "  →" },
      Run { text: "{index + 1}", style: suggestion_style },
      Run { text: "{padding} " },
    ]
    lines.push(key + arrival_runs(scene.report().race.at(spot), widths))
  }

  if lines.is_empty() {
    [[Run { text: "  No better spot nearby.", style: heading_style }]]
  } else {
    lines
  }
}

fn put_scrolled(edit frame: Frame, lines: [List<Run>], focus: Int) {
  rows = min(frame.rows, lines.size)
  first = first_visible(focus, rows, lines.size)
  for row in 0..rows {
    line = lines[first + row]
    frame.put_row(0, row, line)

    // A number that has lost its last digits mustn't pass for a smaller one.
    if line_width(line) > frame.columns { frame.put(frame.columns - 1, row, "…", Style {}) }
  }
}

fn panel_width(lines: [List<Run>]) -> Int {
  (lines.map(line => line_width(line)).max() else 0) + border_columns
}

fn line_width(line: [Run]) -> Int { line.sum(run => tui.display_width(run.text)) }

fn arrival_runs(arrivals: Arrivals, widths: TimeWidths) -> List<Run> {
  times = widths.align(ticks_text(arrivals.red), ticks_text(arrivals.blue))
  lead = match arrivals.outcome() {
    :unreached => Run { text: "nobody", style: heading_style }
    :tie => Run { text: "tie", style: Style { color: :green } }
    :won(team) => team_run(team, if arrivals.gap() is some(gap) { "+{gap}" } else { "only" })
  }

  [Run { text: times }, lead]
}

pub fn ticks_text(ticks: Int?) -> Text {
  if ticks is some(count) { "{count}" } else { "never" }
}

fn verdict_run(verdict: Verdict) -> Run {
  match verdict {
    :even => Run { text: "even", style: Style { color: :green, bold: true } }
    :favors(team) => team_run(team, "ahead")
    :split => Run { text: "split", style: Style { color: :yellow } }
  }
}

fn tilt_run(tilt: Int) -> Run {
  if tilt == 0 { return Run { text: "level" } }
  team_run(if tilt > 0 { :red } else { :blue }, "+{tenths_text(tilt.abs())}%")
}

pub fn tenths_text(tenths: Size) -> Text { "{tenths / 10}.{tenths % 10}" }

fn team_run(team: Team, detail: Str) -> Run {
  Run { text: "{team.title} {detail}", style: Style { color: team_color(team) } }
}

fn list_entry(name: Str, columns: Size, is_selected: Bool) -> Run {
  shown = tui.truncate(name, columns)
  padding = " ".repeat(columns - tui.display_width(shown))
  pointer = if is_selected { "▸" } else { " " }
  Run { text: "{pointer}{shown}{padding} ", style: Style { bold: is_selected } }
}

fn caption(text: Str) -> Run {
  Run { text: " {text.pad_end(name_width)} ", style: heading_style }
}
