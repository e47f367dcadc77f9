// How near one cell is to another, for suggestions and fixes alike.
import ./grid { Cell }

// A cell is nearby if it's at most this many columns and rows away.
pub const max_offset = 4

pub fn nearby(center: Cell) -> List<Cell> {
  claim every cell: Cell {
    result.has(cell)
      == (-max_offset <= cell.x - center.x <= max_offset
        and -max_offset <= cell.y - center.y <= max_offset)
  }

  side = 2 * max_offset + 1
  cells = List.filled_by(
    side * side,
    index => center.shifted(index % side - max_offset, index / side - max_offset),
  )
  prove every cell: Cell {
    if -max_offset <= cell.x - center.x <= max_offset
        and -max_offset <= cell.y - center.y <= max_offset {
      cells[(cell.y - center.y + max_offset) * side + cell.x - center.x + max_offset] == cell
    }
  }

  cells
}

pub fn squared_distance(a: Cell, b: Cell) -> Int {
  (dx, dy) = (a.x - b.x, a.y - b.y)
  dx * dx + dy * dy
}
