// Cells, and a rectangle that holds a value for each of them.

// The top left cell is (0, 0), and y grows downward.
pub data Cell { x: Int, y: Int }

pub fn Cell.shifted(self, dx: Int, dy: Int) -> Cell { Cell { x: @x + dx, y: @y + dy } }

// A width or a height.
pub type Side = Int where 1 <= it <= 0xffff

pub type Grid<T> { pub readonly width: Side, pub readonly height: Side, items: List<T> }
  where items.size == width * height

pub fn Grid.filled<T: Plain>(width: Side, height: Side, value: T) -> Grid<T> {
  Grid { width, height, items: List.filled(width * height, value) }
}

pub fn Grid.has(self, cell: Cell) -> Bool { 0 <= cell.x < @width and 0 <= cell.y < @height }

pub fn Grid.at<T: Plain>(self, cell: Cell) -> T {
  require @has(cell)

  @items[cell.y * @width + cell.x]
}

pub fn Grid.set<T: Plain>(edit self, cell: Cell, value: T) {
  require @has(cell)
  claim @width == old @width, @height == old @height
  claim every other: Cell {
    if @has(other) {
      identical(@at(other), if other == cell { value } else { (old self).at(other) })
    }
  }

  @items[cell.y * @width + cell.x] = value
}

pub spec fn Grid.values<T: Plain>(self) -> [T] { @items }

// Every cell, in reading order.
pub fn Grid.cells(self) -> List<Cell> {
  claim result.all_distinct(cell => cell)
  claim every cell: Cell { result.has(cell) == @has(cell) }

  cells = List.filled_by(@width * @height, index => Cell { x: index % @width, y: index / @width })
  prove every cell: Cell {
    if @has(cell) { cells[cell.y * @width + cell.x] == cell }
  }

  cells
}

pub proof fn same_cells<T: Plain + Equal>(a: Grid<T>, b: Grid<T>) {
  require a.width == b.width, a.height == b.height
  require every cell: Cell {
    if a.has(cell) { a.at(cell) == b.at(cell) }
  }

  claim a == b

  prove every index, item in a.items { item == b.items[index] } by {
    cell = Cell { x: index % a.width, y: index / a.width }
    prove a.has(cell) and a.at(cell) == b.at(cell)
  }
}
