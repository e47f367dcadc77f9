// Draws the map. Each cell takes two columns, so that it looks square.
import extra/tui { Color, Frame, Run, Style }
import ./app { App }
import ./arena { Marker, Team }
import ./front { is_on_line }
import ./grid { Cell }
import ./race { Outcome }
import ./terrain { Terrain }

const cell_columns = 2

const black = Color.numbered(16)
const white = Color.numbered(231)
const gold = Color.numbered(220)

// The cursor is reversed so that it also shows without color. A wall's glyph fills its cell, and
// would turn the whole cursor black.
fn cursor_style(terrain: Terrain) -> Style {
  Style { color: white, background: if terrain is :wall { white } else { black }, reverse: true }
}

const meeting_style = Style { color: white, background: :numbered(163), bold: true }

pub const suggestion_style = badge_style(:numbered(120))

// Draws as much of the map as fits, around the cursor.
pub fn draw(edit frame: Frame, app: App) {
  terrain = app.survey.arena.terrain
  columns = min(frame.columns / cell_columns, terrain.width)
  rows = min(frame.rows, terrain.height)
  corner = Cell {
    x: first_visible(app.cursor.x, columns, terrain.width),
    y: first_visible(app.cursor.y, rows, terrain.height),
  }

  for row in 0..rows {
    for column in 0..columns {
      draw_cell(edit frame, column * cell_columns, row, app, corner.shifted(column, row))
    }
  }

  for index, spot in app.suggestions() {
    frame.put(
      (spot.x - corner.x) * cell_columns,
      spot.y - corner.y,
      "{index + 1}",
      suggestion_style,
    )
  }
}

fn draw_cell(edit frame: Frame, column: Int, row: Int, app: App, cell: Cell) {
  for layer in layers(app, cell) {
    frame.put(
      column,
      row,
      layer.text,
      if cell == app.cursor {
        cursor_style(app.survey.arena.terrain.at(cell))
      } else {
        layer.style
      },
    )
  }
}

// What a cell shows, from the bottom up. A layer that's one column wide leaves the other showing.
fn layers(app: App, cell: Cell) -> List<Run> {
  terrain = app.survey.arena.terrain.at(cell)
  report = app.report()
  outcome = report.race.at(cell).outcome()
  var runs: List<Run> = [floor(terrain, outcome)]
  line_style = Style { color: white, background: shade(outcome), bold: true }
  if report.meeting is some(meeting) and meeting.cells.has(cell) {
    runs.push(Run { text: "✕", style: meeting_style })
  } else if is_on_line(report.race, cell) {
    runs.push(Run { text: "●", style: line_style })
  }

  if app.survey.arena.markers.get(cell) is some(marker) { runs.push(badge_for(marker)) }
  runs
}

fn floor(terrain: Terrain, outcome: Outcome) -> Run {
  style = Style { color: ink(terrain, outcome), background: shade(outcome) }
  Run { text: texture(terrain, outcome), style }
}

// Scrolls to keep the cursor in the middle of the window, except near either end.
pub fn first_visible(cursor: Int, visible: Int, total: Int) -> Int {
  (cursor - visible / 2).clamp(0, total - visible)
}

fn badge_for(marker: Marker) -> Run {
  match marker {
    :start(:red) => Run { text: "R⚑", style: badge_style(team_color(:red)) }
    :start(:blue) => Run { text: "B⚑", style: badge_style(team_color(:blue)) }
    :prize(name) => Run { text: tui.truncate(name, cell_columns), style: badge_style(gold) }
  }
}

fn badge_style(background: Color) -> Style { Style { color: black, background, bold: true } }

pub table team_color(team: Team) -> Color {
  :red  => :numbered(203)
  :blue => :numbered(75)
}

table shade(outcome: Outcome) -> Color {
  :unreached  => :numbered(233)
  :tie        => :numbered(53)
  :won(:red)  => :numbered(52)
  :won(:blue) => :numbered(17)
}

// The ground has a grain for each outcome, so that the sides can be told apart without color.
table texture(terrain: Terrain, outcome: Outcome) -> Str {
  :ground      | :unreached  => "  "
  :ground      | :tie        => "= "
  :ground      | :won(:red)  => "· "
  :ground      | :won(:blue) => "- "
  :wall        | _           => "██"
  :mud         | _           => "░░"
  :water       | _           => "≈≈"
  :pad(:north) | _           => "↑↑"
  :pad(:east)  | _           => "→→"
  :pad(:south) | _           => "↓↓"
  :pad(:west)  | _           => "←←"
}

table ink(terrain: Terrain, outcome: Outcome) -> Color {
  :ground | :won(:red)  => :numbered(131)
  :ground | :won(:blue) => :numbered(61)
  :ground | _           => :numbered(133)
  :wall   | _           => :numbered(244)
  :mud    | _           => :numbered(178)
  :water  | _           => :numbered(51)
  :pad(_) | _           => :numbered(118)
}
