// Rectangles in a picture, in pixels from its top left, and a record of the space that they take.
import vectors { vec2 }
import ./geometry { Vector }

pub data Rect { center: Vector, size: Vector }

pub fn Rect.padded(self, margin: F64) -> Rect {
  Rect { ..self, size: @size + vec2(margin, margin) * 2 }
}

// Two rectangles that only share an edge don't overlap.
fn Rect.overlaps(self, other: Rect) -> Bool {
  gap = (@center - other.center).abs() - (@size + other.size) / 2
  gap.x < 0 and gap.y < 0
}

// One square of a grid.
pub data Cell { column: Int, row: Int }

pub fn Cell.at(place: Vector, side: F64) -> Cell {
  Cell {
    column: (place.x / side).floor().to_int() else panic("a layout is finite"),
    row: (place.y / side).floor().to_int() else panic("a layout is finite"),
  }
}

// The cells from one corner of a rectangle to the other.
pub data Block { first: Cell, last: Cell }

pub fn Block.under(rect: Rect, side: F64) -> Block {
  half = rect.size / 2
  Block { first: Cell.at(rect.center - half, side), last: Cell.at(rect.center + half, side) }
}

pub fn Block.rect(self, side: F64) -> Rect {
  low = vec2(F64(@first.column), F64(@first.row)) * side
  high = vec2(F64(@last.column + 1), F64(@last.row + 1)) * side
  Rect { center: (low + high) / 2, size: high - low }
}

fn Block.cells(self) -> List<Cell> {
  var cells = List<Cell>()
  for column in @first.column..=@last.column {
    for row in @first.row..=@last.row { cells.push(Cell { column, row }) }
  }

  cells
}

// Each rectangle is listed in the cells under it, so that another needn't be compared with all.
pub type TakenSpace { by_cell: Map<Cell, List<Rect>> }

// This only affects the speed.
const cell_size: F64 = 64

pub fn TakenSpace.new() -> TakenSpace { TakenSpace { by_cell: Map() } }

pub fn TakenSpace.add(edit self, rect: Rect) {
  for cell in Block.under(rect, cell_size).cells() { @by_cell.get_or_insert(cell, []).push(rect) }
}

pub fn TakenSpace.overlaps(self, rect: Rect) -> Bool {
  Block.under(rect, cell_size).cells().any(cell => {
    @by_cell.get(cell) is some(others) and others.any(other => rect.overlaps(other))
  })
}
