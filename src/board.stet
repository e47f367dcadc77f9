// Draws the map. Each cell takes two columns, so that it looks square.
import extra/tui { Color, Frame, Run, Style }
import ./arena { Marker, Team }
import ./front { is_on_line }
import ./grid { Cell }
import ./race { Outcome }
import ./scene { Scene }
import ./survey { Report }
import ./terrain { Terrain }

const cell_columns = 2

const black = Color.numbered(16)
const white = Color.numbered(231)
const gold = Color.numbered(220)

// The cursor is reversed so that it also shows without color. A wall's glyph fills its cell, and
// would turn the whole cursor black.
fn cursor_style(terrain: Terrain) -> Style {
  Style { color: white, background: if terrain is :wall { white } else { black }, reverse: true }
}

const meeting_style = Style { color: white, background: :numbered(163), bold: true }

pub const suggestion_style = badge_style(:numbered(120))

// Draws as much of the map as fits, around the cursor.
pub fn draw(edit frame: Frame, scene: Scene) {
  terrain = scene.survey.arena.terrain
  columns = min(frame.columns / cell_columns, terrain.width)
  rows = min(frame.rows, terrain.height)
  corner = Cell {
    x: first_visible(scene.cursor.x, columns, terrain.width),
    y: first_visible(scene.cursor.y, rows, terrain.height),
  }

  for row in 0..rows {
    for column in 0..columns {
      draw_cell(edit frame, column * cell_columns, row, scene, corner.shifted(column, row))
    }
  }
}

// The fewest columns in which `draw` shows every suggested spot, or the cell of a previewed fix.
pub fn columns_for_spots(scene: Scene) -> Int {
  if scene.is_preview { return cell_columns }
  var cells = 0
  loop {
    first = first_visible(scene.cursor.x, cells, scene.survey.arena.terrain.width)
    if scene.spots.all(spot => first <= spot.x < first + cells) { return cells * cell_columns }
    cells += 1
  }
}

fn draw_cell(edit frame: Frame, column: Int, row: Int, scene: Scene, cell: Cell) {
  terrain = scene.survey.arena.terrain.at(cell)
  for (offset, layer) in layers(scene, cell) {
    style = if cell == scene.cursor { cursor_style(terrain) } else { layer.style }
    frame.put(column + offset, row, layer.text, style)
  }
}

// What a cell shows, from the bottom up, and the column in it where each layer starts. One that's
// one column wide leaves the other showing. A badge and a mark take a column each, since the
// fairest spots for a prize are just where the teams meet.
fn layers(scene: Scene, cell: Cell) -> List<(Int, Run)> {
  outcome = scene.report().race.at(cell).outcome()
  mark = front_mark(scene.report(), cell)
  badge: Run? = if scene.survey.arena.markers.get(cell) is some(marker) {
    badge_for(marker, if mark is none { cell_columns } else { 1 })
  } else {
    scene.spots.find(cell).map(index => Run { text: "{index + 1}", style: suggestion_style })
  }

  var runs: List<(Int, Run)> = [(0, floor(scene.survey.arena.terrain.at(cell), outcome))]
  if badge is some(run) { runs.push((0, run)) }
  if mark is some(run) {
    runs.push((if badge is none { 0 } else { 1 }, run))
  }

  runs
}

// Returns none unless the cell is in the first meeting or on the line.
fn front_mark(report: Report, cell: Cell) -> Run? {
  if report.meeting is some(meeting) and meeting.cells.has(cell) {
    return Run { text: "✕", style: meeting_style }
  }

  if not is_on_line(report.race, cell) { return none }
  background = shade(report.race.at(cell).outcome())
  Run { text: "●", style: Style { color: white, background, bold: true } }
}

fn floor(terrain: Terrain, outcome: Outcome) -> Run {
  style = Style { color: ink(terrain, outcome), background: shade(outcome) }
  Run { text: texture(terrain, outcome), style }
}

// Scrolls to keep the cursor in the middle of the window, except near either end.
pub fn first_visible(cursor: Int, visible: Int, total: Int) -> Int {
  (cursor - visible / 2).clamp(0, total - visible)
}

// A start's flag may be drawn over, but a name that's cut short mustn't pass for another.
fn badge_for(marker: Marker, name_columns: Size) -> Run {
  match marker {
    :start(:red) => Run { text: "R⚑", style: badge_style(team_color(:red)) }
    :start(:blue) => Run { text: "B⚑", style: badge_style(team_color(:blue)) }
    :prize(name) => Run { text: tui.truncate(name, name_columns), style: badge_style(gold) }
  }
}

fn badge_style(background: Color) -> Style { Style { color: black, background, bold: true } }

pub table team_color(team: Team) -> Color {
  :red  => :numbered(203)
  :blue => :numbered(75)
}

table shade(outcome: Outcome) -> Color {
  :unreached  => :numbered(233)
  :tie        => :numbered(53)
  :won(:red)  => :numbered(52)
  :won(:blue) => :numbered(17)
}

// The ground has a grain for each outcome, so that the sides can be told apart without color.
table texture(terrain: Terrain, outcome: Outcome) -> Str {
  :ground      | :unreached  => "  "
  :ground      | :tie        => "= "
  :ground      | :won(:red)  => "· "
  :ground      | :won(:blue) => "- "
  :wall        | _           => "██"
  :mud         | _           => "░░"
  :water       | _           => "≈≈"
  :pad(:north) | _           => "↑↑"
  :pad(:east)  | _           => "→→"
  :pad(:south) | _           => "↓↓"
  :pad(:west)  | _           => "←←"
}

table ink(terrain: Terrain, outcome: Outcome) -> Color {
  :ground | :won(:red)  => :numbered(131)
  :ground | :won(:blue) => :numbered(61)
  :ground | _           => :numbered(133)
  :wall   | _           => :numbered(244)
  :mud    | _           => :numbered(178)
  :water  | _           => :numbered(51)
  :pad(_) | _           => :numbered(118)
}
