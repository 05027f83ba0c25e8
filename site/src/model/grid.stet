// The valley is a grid of square cells. Columns run downstream, and rows run from the north side
// to the south.

pub const columns = 464
pub const rows = 56
pub const cell_count = columns * rows
pub const cell_meters = 2

pub type Column = Int where 0 <= it < columns
pub type Row = Int where 0 <= it < rows

// Cells are numbered row by row.
pub type Cell = Int where 0 <= it < cell_count

pub type Heading = downstream | upstream | north | south

pub fn cell_at(column: Column, row: Row) -> Cell { row * columns + column }

pub fn column_of(cell: Cell) -> Column { cell % columns }

pub fn row_of(cell: Cell) -> Row { cell / columns }

// The cells of a rectangle, apart from any that are off the grid.
pub fn cells_within(left: Int, top: Int, width: u8, height: u8) -> List<Cell> {
  claim every cell in result {
    left <= column_of(cell) < left + width and top <= row_of(cell) < top + height
  }

  var cells = List<Cell>()
  for row in max(top, 0)..min(top + height, rows) {
    for column in max(left, 0)..min(left + width, columns) { cells.push(cell_at(column, row)) }
  }

  cells
}

pub spec fn are_adjacent(a: Int, b: Int) -> Bool {
  (a % columns - b % columns).abs() + (a / columns - b / columns).abs() == 1
}

// The next cell in that direction, or none at the edge of the grid.
pub fn neighbor(cell: Cell, heading: Heading) -> Cell? {
  claim if result is some(next) { are_adjacent(cell, next) }

  match heading {
    :downstream if column_of(cell) < columns - 1 => cell + 1
    :upstream if column_of(cell) > 0 => cell - 1
    :north if cell >= columns => cell - columns
    :south if cell < cell_count - columns => cell + columns
    else => none
  }
}

expect neighbor(cell_at(5, 7), :downstream) == cell_at(6, 7)
expect neighbor(cell_at(5, 7), :upstream) == cell_at(4, 7)
expect neighbor(cell_at(5, 7), :north) == cell_at(5, 6)
expect neighbor(cell_at(5, 7), :south) == cell_at(5, 8)
expect neighbor(cell_at(columns - 1, 7), :downstream) is none
expect cells_within(-1, rows - 1, 3, 3) == [cell_at(0, rows - 1), cell_at(1, rows - 1)]
