// Building, measuring and drawing the lines of the sidebar's panels.
import extra/tui { Frame, Run, Style }
import ../arena { Team }
import ../board { first_visible, team_color }

pub const border_columns = 2
pub const heading_style = Style { dim: true }

pub fn put_scrolled(edit frame: Frame, lines: [List<Run>], focus: Int) {
  rows = min(frame.rows, lines.size)
  first = first_visible(focus, rows, lines.size)
  for row in 0..rows {
    line = lines[first + row]
    frame.put_row(0, row, line)

    // A number that has lost its last digits mustn't pass for a smaller one.
    if line_width(line) > frame.columns { frame.put(frame.columns - 1, row, "…", Style {}) }
  }
}

pub fn panel_width(lines: [List<Run>]) -> Int {
  (lines.map(line => line_width(line)).max() else 0) + border_columns
}

pub fn line_width(line: [Run]) -> Int { line.sum(run => tui.display_width(run.text)) }

pub fn team_run(team: Team, detail: Str) -> Run {
  Run { text: "{team.title} {detail}", style: Style { color: team_color(team) } }
}

// A name that takes just this many columns, with room for a pointer before it and a space after.
pub fn list_entry(name: Str, columns: Size, is_selected: Bool) -> Run {
  shown = tui.truncate(name, columns)
  padding = " ".repeat(columns - tui.display_width(shown))
  pointer = if is_selected { "▸" } else { " " }
  Run { text: "{pointer}{shown}{padding} ", style: Style { bold: is_selected } }
}

pub fn entry_width(name_columns: Size) -> Int { line_width([list_entry("", name_columns, false)]) }
