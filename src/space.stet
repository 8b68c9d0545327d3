// Rectangles in a picture, in pixels from its top left.
import ./geometry { Vector }

pub data Rect { center: Vector, size: Vector }

// Space is given out on a grid, so that a rectangle needn't be compared with every other.
pub data Cell { column: Int, row: Int }

pub fn cell_of(point: Vector, side: F64) -> Cell {
  Cell {
    column: (point.x / side).floor().to_int() else panic("a layout is finite"),
    row: (point.y / side).floor().to_int() else panic("a layout is finite"),
  }
}

pub fn cells_under(rect: Rect, side: F64) -> List<Cell> {
  first = cell_of(rect.center - rect.size / 2, side)
  last = cell_of(rect.center + rect.size / 2, side)
  var cells = List<Cell>()
  for column in first.column..=last.column {
    for row in first.row..=last.row { cells.push(Cell { column, row }) }
  }

  cells
}
