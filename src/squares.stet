// The map cut into equal squares, starting from the grid's zero. Each user chooses its own size.
import ./areas { Area }
import ./points { Position }

// The length of a square's side.
pub type SquareSize = Int where it > 0

pub data Square { column: Int, row: Int }

// A position on an edge belongs to the square to its east or north.
pub fn square_holding(position: Position, size: SquareSize) -> Square {
  Square { column: position.x.floor_div(size), row: position.y.floor_div(size) }
}

// It has all four edges, since a distance is measured to the nearest of them. So it reaches a
// millimeter further east and north than the positions that the square holds.
pub fn Square.land(self, size: SquareSize) -> Area {
  SquareRange { south_west: self, north_east: self }.land(size)
}

// A rectangle of squares, including those at its corners.
pub data SquareRange { south_west: Square, north_east: Square }

// The squares that hold any part of an area.
pub fn squares_under(area: Area, size: SquareSize) -> SquareRange {
  SquareRange {
    south_west: Square { column: area.west.floor_div(size), row: area.south.floor_div(size) },
    north_east: Square { column: area.east.floor_div(size), row: area.north.floor_div(size) },
  }
}

pub fn SquareRange.land(self, size: SquareSize) -> Area {
  Area {
    west: @south_west.column * size,
    east: (@north_east.column + 1) * size,
    south: @south_west.row * size,
    north: (@north_east.row + 1) * size,
  }
}

pub spec fn SquareRange.has(self, square: Square) -> Bool {
  @south_west.column <= square.column <= @north_east.column
    and @south_west.row <= square.row <= @north_east.row
}

// West and east, or for a single column, south and north.
pub fn SquareRange.halves(self) -> (SquareRange, SquareRange) {
  (first, last) = (@south_west, @north_east)
  (first_end, second_start) = if first.column < last.column {
    middle = (first.column + last.column).floor_div(2)
    (Square { ..last, column: middle }, Square { ..first, column: middle + 1 })
  } else {
    middle = (first.row + last.row).floor_div(2)
    (Square { ..last, row: middle }, Square { ..first, row: middle + 1 })
  }

  (SquareRange { ..self, north_east: first_end }, SquareRange { ..self, south_west: second_start })
}
