// Finds the few areas that may hold a point, so that it needn't be measured against every span.
import ./points { Position }

// A rectangle on the map, including its edges.
pub data Area { west: Int, east: Int, south: Int, north: Int }

pub fn around(position: Position, margin: Int) -> Area {
  Area {
    west: position.x - margin,
    east: position.x + margin,
    south: position.y - margin,
    north: position.y + margin,
  }
}

// The smallest area that holds both.
pub fn Area.joined(self, other: Area) -> Area {
  Area {
    west: min(@west, other.west),
    east: max(@east, other.east),
    south: min(@south, other.south),
    north: max(@north, other.north),
  }
}

pub fn Area.widened(self, margin: Int) -> Area {
  Area {
    west: @west - margin,
    east: @east + margin,
    south: @south - margin,
    north: @north + margin,
  }
}

// The columns and rows that it touches, when the map is cut into squares of this size.
pub fn Area.in_cells(self, size: CellSize) -> Area {
  Area {
    west: @west.floor_div(size),
    east: @east.floor_div(size),
    south: @south.floor_div(size),
    north: @north.floor_div(size),
  }
}

pub fn Area.holds(self, position: Position) -> Bool {
  @west <= position.x <= @east and @south <= position.y <= @north
}

// Cuts the map into square cells, and lists the areas that touch each.
pub type Index { pub readonly areas: List<Area>, cell_size: CellSize, cells: Cells }
  claim every number, area in @areas {
    every column in area.west.floor_div(@cell_size)..area.east.floor_div(@cell_size) + 1 {
      every row in area.south.floor_div(@cell_size)..area.north.floor_div(@cell_size) + 1 {
        is_listed(@cells, column, row, number)
      }
    }
  }

pub type CellSize = Int where it > 0
type Cells = Map<(Int, Int), List<Size>>

spec fn is_listed(cells: Cells, column: Int, row: Int, number: Size) -> Bool {
  cells.get((column, row)) is some(numbers) and numbers.has(number)
}

pub fn Index.new(areas: [Area]) -> Index {
  claim result.areas == areas

  var index = Index { areas: [], cell_size: cell_size_for(areas), cells: Map() }
  for area in areas { index.add(area) }
  index
}

// The root mean square of the areas' longer sides. With that size there are only a few cells for
// each area in all, even if one span is far longer than the rest.
fn cell_size_for(areas: [Area]) -> CellSize {
  var mean_square = 0.0
  for area in areas {
    side = F64(max(area.east - area.west, area.north - area.south))
    mean_square += side * side / F64(areas.size)
  }

  1 + (mean_square.sqrt().to_int() else panic("a mean of Ints fits in an Int"))
}

fn Index.add(edit self, area: Area) {
  claim @areas == old @areas + [area]

  list_in_block(edit @cells, area.in_cells(@cell_size), @areas.size)
  @areas.push(area)
}

spec fn keeps_listings(after: Cells, before: Cells) -> Bool {
  every column: Int, row: Int, number: Size {
    if is_listed(before, column, row, number) { is_listed(after, column, row, number) }
  }
}

// The edges of `block` are counted in cells.
fn list_in_block(edit cells: Cells, block: Area, number: Size) {
  claim keeps_listings(cells, old cells)
  claim every column in block.west..=block.east {
    every row in block.south..=block.north { is_listed(cells, column, row, number) }
  }

  for column in block.west..block.east + 1 {
    invariant keeps_listings(cells, old cells)
    invariant every done in block.west..column {
      every row in block.south..=block.north { is_listed(cells, done, row, number) }
    }

    spec before = cells
    for row in block.south..block.north + 1 {
      invariant keeps_listings(cells, before)
      invariant every done in block.south..row { is_listed(cells, column, done, number) }

      cells.get_or_insert((column, row), []).push(number)
    }
  }
}

// Returns the indexes of all the areas that hold a position, and perhaps of some others.
pub fn Index.candidates(self, position: Position) -> [Size] {
  claim every number, area in @areas {
    if area.holds(position) { result.has(number) }
  }

  cell = (position.x.floor_div(@cell_size), position.y.floor_div(@cell_size))
  numbers = @cells.get(cell) else return []
  numbers
}

// Whether any of the areas holds a position.
pub fn Index.covers(self, position: Position) -> Bool {
  @candidates(position).any(number => @areas[number].holds(position))
}
