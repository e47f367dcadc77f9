// Draws the map. Each cell takes two columns, so that it looks square.
import extra/tui { Color, Frame, Run, Style }
import ./app { App }
import ./arena { Marker, Team }
import ./grid { Cell }
import ./terrain { Terrain }

pub const cell_columns = 2

// Draws as much of the map as fits, around the cursor.
pub fn draw(edit frame: Frame, app: App) {
  terrain = app.arena.terrain
  columns = min(frame.columns / cell_columns, terrain.width)
  rows = min(frame.rows, terrain.height)
  corner = Cell {
    x: first_visible(app.cursor.x, columns, terrain.width),
    y: first_visible(app.cursor.y, rows, terrain.height),
  }

  for row in 0..rows {
    for column in 0..columns {
      cell = corner.shifted(column, row)
      left = column * cell_columns
      style = Style { color: ink(terrain.at(cell)), reverse: cell == app.cursor }
      frame.put(left, row, texture(terrain.at(cell)), style)
      if app.arena.markers.get(cell) is some(marker) {
        badge = badge_for(marker)
        frame.put(left, row, badge.text, Style { ..badge.style, reverse: cell == app.cursor })
      }
    }
  }
}

// Keeps the cursor in the middle of the window, except near the map's edges.
fn first_visible(cursor: Int, visible: Int, total: Int) -> Int {
  (cursor - visible / 2).clamp(0, total - visible)
}

// A prize's badge is usually one letter, which leaves the terrain showing beside it.
fn badge_for(marker: Marker) -> Run {
  match marker {
    :start(:red) => Run { text: "R⚑", style: badge_style(team_color(:red)) }
    :start(:blue) => Run { text: "B⚑", style: badge_style(team_color(:blue)) }
    :prize(name) => Run { text: tui.truncate(name, cell_columns), style: badge_style(gold) }
  }
}

fn badge_style(background: Color) -> Style {
  Style { color: :numbered(16), background, bold: true }
}

const gold = Color.numbered(220)

pub table team_color(team: Team) -> Color {
  :red  => :numbered(203)
  :blue => :numbered(75)
}

table texture(terrain: Terrain) -> Str {
  :ground      => "  "
  :wall        => "██"
  :mud         => "░░"
  :water       => "≈≈"
  :pad(:north) => "↑↑"
  :pad(:east)  => "→→"
  :pad(:south) => "↓↓"
  :pad(:west)  => "←←"
}

table ink(terrain: Terrain) -> Color {
  :ground => :numbered(250)
  :wall   => :numbered(244)
  :mud    => :numbered(178)
  :water  => :numbered(51)
  :pad(_) => :numbered(118)
}
