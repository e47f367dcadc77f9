// Draws the map. Each cell takes two columns, so that it looks square.
import extra/tui { Frame, Style }
import ./app { App }
import ./grid { Cell }
import ./terrain { Terrain }

pub const cell_columns = 2

// Draws as much of the map as fits, around the cursor.
pub fn draw(edit frame: Frame, app: App) {
  terrain = app.arena.terrain
  columns = min(frame.columns / cell_columns, terrain.width)
  rows = min(frame.rows, terrain.height)
  corner = Cell {
    x: first_visible(app.cursor.x, columns, terrain.width),
    y: first_visible(app.cursor.y, rows, terrain.height),
  }

  for row in 0..rows {
    for column in 0..columns {
      cell = corner.shifted(column, row)
      style = Style { color: ink(terrain.at(cell)), reverse: cell == app.cursor }
      frame.put(column * cell_columns, row, texture(terrain.at(cell)), style)
    }
  }
}

// Keeps the cursor in the middle of the window, except near the map's edges.
fn first_visible(cursor: Int, visible: Int, total: Int) -> Int {
  (cursor - visible / 2).clamp(0, total - visible)
}

table texture(terrain: Terrain) -> Str {
  :ground      => "  "
  :wall        => "██"
  :mud         => "░░"
  :water       => "≈≈"
  :pad(:north) => "↑↑"
  :pad(:east)  => "→→"
  :pad(:south) => "↓↓"
  :pad(:west)  => "←←"
}

table ink(terrain: Terrain) -> tui.Color {
  :ground => :numbered(250)
  :wall   => :numbered(244)
  :mud    => :numbered(178)
  :water  => :numbered(51)
  :pad(_) => :numbered(118)
}
